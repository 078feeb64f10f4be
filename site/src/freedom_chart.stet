// The chart of lengths, in which each bar is a button that picks its length.
import widgets/list_keys
import ./freedom { Survey }
import ./showing
import ./studio
import ./wording { listed }

// This reads the zooms and not the whole shape, so that a new length doesn't repeat the survey.
live surveys = freedom.survey(showing.zooms)

pub view FreedomChart() {
  freest = freedom.freest(@surveys)
  most = freest[0].families

  <section class="sheet" aria-labelledby="freedom-title">
    <header>
      <h2 id="freedom-title">"Room to compose"</h2>
      <p id="freest">
        "For {wording.zooms(showing.zooms)}, the most freedom is at "
        <strong>"{listed(freest.map(survey => Int(survey.length)))} steps"</strong>
        ", with {most.with_noun("note", "notes")} to choose."
      </p>
    </header>
    <div class="chart" role="group" aria-label="Families for each length">
      for survey in @surveys { <Bar survey={survey} most={most}/> }
    </div>
    <p class="legend">
      "Each bar counts the families in a loop of that length. "
      <span class="star">"★"</span>
      " marks the freest, and each length that beats all shorter ones. Click a bar to try it."
    </p>
  </section>
}

view Bar(survey: Survey, most: Size) {
  is_current = survey.length == showing.shape.length
  star = if survey.is_roomy { ", starred" } else { "" }

  <button
    id="length-{survey.length}"
    class="plain"
    class.roomy={survey.is_roomy}
    tabindex={if is_current { 0 } else { -1 }}
    aria-label="{survey.length} steps, {survey.families.with_noun("family", "families")}{star}"
    aria-pressed={is_current}
    on.click={studio.set_length(survey.length)}
    on.keydown={press_key(event)}
  >
    if survey.is_roomy { <span class="star">"★"</span> }
    <span class="count">"{survey.families}"</span>
    <span class="bar" style.height="{120 * survey.families / most}px"></span>
    <span class="length">"{survey.length}"</span>
  </button>
}

fn press_key(event: KeyEvent) {
  if event.ctrl or event.alt or event.meta { return }
  move = list_keys.move_for(event.key, :row) else return
  current = @surveys.find_where(survey => survey.length == showing.shape.length)
  next = list_keys.item_after(move, current, @surveys.size, :stop, _ => true) else return
  studio.set_length(@surveys[next].length)
  Window.focus("length-{showing.shape.length}")
  event.prevent_default()
}
