// Everyone in the book, with their rhythm.
import fields
import time { Date }
import extra/data_table { DataTable, Query }
import ./app { Layout }
import ./book { PersonId }
import ./friend { Friend, Standing }
import ./friend_screen { FriendLink }
import ./names
import ./person_dialog { AddFriendButton, PersonDialog }
import ./ribbon { Legend, Ribbon }
import ./state
import ./strokes
import ./words

data Row { id: Int, name: Text, pace: Text, last_seen: Date?, standing: Text }
Row is fields.Fields

fn row_for(friend: Friend) -> Row {
  Row {
    id: Int(friend.person.id),
    name: names.filing_name(friend.name()),
    pace: friend.rhythm?.pace.label else "No rhythm yet",
    last_seen: friend.last_seen(),
    standing: friend.standing.label,
  }
}

pub view FriendsScreen() at "/friends" in Layout {
  var is_adding = false
  var query = Query {}
  live columns = [
    data_table.column("name", "Name", also_shows: ["pace"]),
    data_table.column("year", "The past year", has_data: false),
    data_table.column("last_seen", "Last with us"),
    data_table.column("standing", "Status", filter: true),
  ]
  live rows = state.review.friends.map(row_for)
  live table = data_table.table(
    @rows,
    row => "{row.id}",
    @columns,
    @query,
    default_sort: "name",
    on.query: @query = Query { ..value, search: names.with_plain_spaces(value.search) },
  )
  live on_committee = state.book.people.count((_, it) => it.details.is_on_committee)

  <title>"Friends"</title>
  <header class="heading">
    <hgroup>
      <h1>"Friends"</h1>
      <p>"{@rows.size} listed, and {@on_committee} on the care committee"</p>
    </hgroup>
    <AddFriendButton is_primary={true} on.add={@is_adding = true}/>
  </header>
  <section class="card directory">
    <DataTable table={@table} label="Friends" empty="Nobody is listed yet.">
      view cell(row, field) {
        if state.friend(PersonId(row.id)) is some(friend) {
          <Cell friend={friend} row={row} field={field}/>
        }
      }
    </DataTable>
  </section>
  <Legend/>
  if @is_adding { <PersonDialog on.close={@is_adding = false}/> }
}

view Cell(friend: Friend, row: Row, field: Str) {
  match field {
    "name" => <div class="who"><FriendLink person={friend.person}/><small>{row.pace}</small></div>
    "year" => <div class="year">
      <Ribbon friend={friend} weeks={strokes.past_year(state.this_week)}/>
    </div>
    "last_seen" => if row.last_seen is some(day) {
      {words.day(day, state.today)}
    } else {
      "Not yet"
    }
    else => <StandingBadge standing={friend.standing}/>
  }
}

pub view StandingBadge(standing: Standing) {
  <span class="badge standing-{standing.name}">{standing.label}</span>
}
