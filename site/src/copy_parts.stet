// What's drawn in more than one place in a copy's dialog.
import ./differences { Differences }
import ./person_checkbox { PersonCheckbox }

pub view Counts(counted: Differences) {
  if not counted.lines.is_empty() {
    <ul>
      for line in counted.lines { <li>{line}</li> }
    </ul>
  }
}

// Asks the same thing of each of `people`, who are given with the words for their checkboxes.
pub view PeopleQuestion<Id: Key + Copy + Owned>(
  title: Str,
  hint: Str,
  people: [(Id, Text)],
  edit chosen: List<Id>,
) {
  if not people.is_empty() {
    <fieldset>
      <legend>{title}</legend>
      <p class="hint">{hint}</p>
      for (id, label) in people key id {
        <PersonCheckbox id={id} chosen={edit @chosen}>{label}</PersonCheckbox>
      }
    </fieldset>
  }
}
