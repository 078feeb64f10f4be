// The line above the grid, which says when what's showing isn't your tune.
import ./shapes { max_length }
import ./showing
import ./studio
import ./wording

pub view RegroupedLine() {
  // With a tabindex, this takes the focus when its button goes, so the keyboard keeps its place.
  <div id="regrouped" class.shown={showing.is_regrouped} tabindex="-1">
    <p role="status" data-longest={message(max_length, max_length, true)}>
      if showing.is_regrouped {
        <span>{message(showing.your_tune_length, showing.hidden_count, showing.is_broken)}</span>
      }
    </p>
    if showing.is_regrouped {
      <button class="small" on.click={studio.restore_your_tune()}>"Back to my tune"</button>
    }
  </div>
}

fn message(length: Int, hidden_count: Int, is_broken: Bool) -> Text {
  var words = "Regrouped from your tune of {length} steps. Changing a note keeps this version."
  words += wording.hidden(hidden_count)
  if is_broken { words += " Your phrase is broken here." }
  words
}
