// The part of a copy's dialog that says what replacing would do.
import ./copy_parts { Counts }
import ./previews { ReplacingPreview }
import ./replacing { Warnings }

// There's no `preview` while the sample is open.
pub view ReplacingForm(preview: ReplacingPreview?) {
  <p>"The copy takes the place of all that’s here. Requests not to be contacted will be kept."</p>
  if preview is some(it) {
    <Counts counted={it.counted}/>
    if it.counted.changes_or_deletes { <p><strong>"This can’t be undone."</strong></p> }
    <WishesLeftOut warnings={it.warnings}/>
  }
}

view WishesLeftOut(warnings: Warnings) {
  for warning in warnings.requests {
    name = warning.name

    <p class="alert warning">
      if warning.perhaps is some(earlier) {
        "{name} asked not to be contacted. If they’re the {earlier.details.name} in this copy, mark their request again on their page."
      } else {
        "{name} asked not to be contacted, but this copy has nobody by that name. If they’re in it under another, mark their request again on their page."
      }
    </p>
  }
  for removed in warnings.perhaps_removed {
    <p class="alert warning">
      "{removed.details.name} is in this copy, but seems to have been removed from the book since. If so, remove them again, or they may be suggested."
    </p>
  }
}
