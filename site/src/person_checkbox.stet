// A checkbox that puts a person in `chosen`, or takes them out.
pub view PersonCheckbox<Id: Equal + Copy + Owned>(id: Id, edit chosen: List<Id>, children: view()) {
  fn choose(is_chosen: Bool) {
    @chosen.retain(other => other != id)
    if is_chosen { @chosen.push(id) }
  }

  <label>
    <input type="checkbox" checked={@chosen.has(id)} on.change={choose(checked)}/>children()
  </label>
}
