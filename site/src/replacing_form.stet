// The part of a copy's dialog that says what replacing would do.
import ./book { Book, PersonId }
import ./differences { Differences }
import ./replacing
import ./state

pub view ReplacingForm(other: Book, brought_back: [PersonId], counted: Differences) {
  if not counted.lines.is_empty() {
    <ul>
      for line in counted.lines { <li>{line}</li> }
    </ul>
  }
  if counted.changes_or_deletes { <p><strong>"This can’t be undone."</strong></p> }
  <WishesLeftOut other={other} brought_back={brought_back}/>
}

view WishesLeftOut(other: Book, brought_back: [PersonId]) {
  warnings = replacing.warnings(state.book, other, brought_back)

  for warning in warnings.requests {
    name = warning.name

    <p class="alert warning">
      if warning.perhaps is some(earlier) {
        "{name} asked not to be contacted. If they’re the {earlier.details.name} in this copy, mark their request again on their page."
      } else {
        "{name} asked not to be contacted, but this copy has nobody by that name. If they’re in it under another, mark their request again on their page."
      }
    </p>
  }
  for removed in warnings.perhaps_removed {
    <p class="alert warning">
      "{removed.details.name} is in this copy, but seems to have been removed from the book since. If so, remove them again, or they may be suggested."
    </p>
  }
}
