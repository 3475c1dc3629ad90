import ./book { PersonId }

// A checkbox that puts a person in `chosen`, or takes them out.
pub view PersonCheckbox(id: PersonId, edit chosen: List<PersonId>, children: view()) {
  fn choose(is_chosen: Bool) {
    @chosen.retain(other => other != id)
    if is_chosen { @chosen.push(id) }
  }

  <label>
    <input type="checkbox" checked={@chosen.has(id)} on.change={choose(checked)}/>children()
  </label>
}
