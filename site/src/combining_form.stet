// The part of a copy's dialog that says what combining would do, and asks what it has to.
import ./combining { Answers, ToAsk }
import ./copy_parts { Counts, PeopleQuestion }
import ./names
import ./namesakes { Choice, Clash, Pair }
import ./previews { CombiningPreview }
import ./state

// There's no `preview` if the two can't be combined.
pub view CombiningForm(preview: CombiningPreview?, edit answers: Answers) {
  if preview is some(it) {
    <Counts counted={it.counted}/>
    if it.counted.lines.is_empty() { <NothingNew to_ask={it.to_ask}/> }
    <Questions to_ask={it.to_ask} answers={edit @answers}/>
  } else if state.is_sample {
    <p>"They can’t be combined, since the book that’s open is only the sample."</p>
  } else {
    <p>
      "They can’t be combined, since they have nobody in common. Books that were started separately have different people, even where the names are the same."
    </p>
  }
}

view NothingNew(to_ask: ToAsk) {
  if to_ask.removed_there.is_empty() and to_ask.taken_back.is_empty() {
    <p>"There’s nothing new in this copy."</p>
  } else {
    <p>"There’s nothing new in this copy, apart from what’s asked here."</p>
  }
}

view Questions(to_ask: ToAsk, edit answers: Answers) {
  <PeopleQuestion
    title="Removed from the copy, but in this book"
    hint="They’ll be left out, unless you keep them."
    people={to_ask.removed_there.map(it => (it.identity, "Keep {it.name}"))}
    chosen={edit @answers.kept}
  />
  <PeopleQuestion
    title="Requests for no contact that the copy took back"
    hint="Has each said that a call would be welcome? If not, their request stays."
    people={to_ask.taken_back.map(it => (it.identity, "Yes, {it.name} took it back"))}
    chosen={edit @answers.taken_back}
  />
  for clash in to_ask.clashes key clash.pair() {
    <SameName clash={clash} choices={edit @answers.clashes}/>
  }
  if to_ask.shared_name is some(name) {
    <p class="warning" role="status">
      "The books can’t be combined while two people would be called {name}."
    </p>
  }
}

type Pick = one_person | rename_first | rename_second

fn as_typed(choice: Choice?) -> (Pick?, Text) {
  match choice {
    some(:one_person) => (:one_person, "")
    some(:rename_first(name)) => (:rename_first, name)
    some(:rename_second(name)) => (:rename_second, name)
    none => (none, "")
  }
}

view SameName(clash: Clash, edit choices: Map<Pair, Choice>) {
  // The question may have been answered before, if another answer hid it for a while.
  var pick = as_typed(@choices.get(clash.pair())).0
  var new_name = as_typed(@choices.get(clash.pair())).1

  live first = "{clash.first.name} in this book"
  live second = "{clash.second.name} in the copy"

  fn answer(picked: Pick?, typed: Str) {
    (@pick, @new_name) = (picked, typed)
    name = names.tidy(typed)
    match picked {
      some(:one_person) => @choices[clash.pair()] = :one_person
      some(:rename_first) if not name.is_empty() => @choices[clash.pair()] = :rename_first(name)
      some(:rename_second) if not name.is_empty() => @choices[clash.pair()] = :rename_second(name)
      else => _ = @choices.swap_remove(clash.pair())
    }
  }

  <fieldset>
    <legend>"Is {@first} the same person as {@second}?"</legend>
    if clash.second_name_here is some(name) {
      <p class="hint">"This book has the second as {name}."</p>
    }
    <select
      aria-label="What to do about {clash.first.name}"
      value={@pick}
      on.change={answer(value, @new_name)}
    >
      <option value="">"Choose…"</option>
      <option value="one_person">"Yes, they’re one person"</option>
      <option value="rename_first">"No, rename the one in this book"</option>
      <option value="rename_second">"No, rename the one in the copy"</option>
    </select>
    if @pick is some(:one_person) {
      <p class="hint">
        "They’ll have the records of both, and their households will become one. This can’t be undone."
      </p>
    } else if @pick is not none {
      <label>
        "New name for {if @pick is some(:rename_first) { @first } else { @second }}"
        <input autocomplete="off" value={@new_name} on.input={answer(@pick, value)}/>
      </label>
    }
  </fieldset>
}
