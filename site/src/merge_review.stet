// Shows the notes that two zooms disagree about, before any of them is changed.
import icons { Icon }
import widgets/dialog { AlertDialog }
import ./merges { Merge }
import ./notes { Note }
import ./player
import ./showing
import ./studio
import ./wording

// A step's number needs about 15 pixels. A picture has room for about this many of them in a window
// of 320 pixels, and in one of 480, where the phone's layout ends. With more, only every fifth
// shows.
const max_numbered_on_phone = 16
const max_numbered = 26

pub view MergeReview(merge: Merge) {
  conflicts = merge.conflicts()
  heads = merge.after.families.heads

  <AlertDialog
    class="paper-dialog review"
    aria-labelledby="review-title"
    aria-describedby="replacing unpinning"
    on.close={studio.cancel_merge()}
  >
    <h2 id="review-title">"{conflicts.size.with_noun("conflict", "conflicts")} to settle"</h2>
    <p>
      "For {wording.zooms(merge.after.shape().zooms)} to both give the tune, some steps that differ now have to match. "
      "Choose which note they keep. Nothing changes until you merge."
    </p>
    <Skyline
      id="before"
      title="Now, with the conflicting notes in color"
      melody={merge.before.notes}
      highlighted={heads.map(head => conflicts.has(head))}
    />
    <Skyline
      id="after"
      title="After merging, with the changed notes in color"
      melody={merge.after.notes}
      highlighted={merge.after.families.steps().map(step => merge.changes(step))}
    />
    <div class="conflicts">
      for index, head in conflicts key head {
        <Conflict merge={merge} head={head} number={index + 1}/>
      }
    </div>
    <footer class="row">
      <p id="replacing" hidden={not showing.is_regrouped}>
        if showing.is_regrouped {
          "Merging will replace your tune of {showing.your_tune_length} steps, from which this was regrouped."
          {wording.hidden(showing.hidden_count)}
        }
      </p>
      <p id="unpinning" role="status" hidden={not showing.has_pins}>
        if showing.merge_unpins { "Merging will unpin your phrase" }
      </p>
      <button on.click={player.toggle()}>
        if player.is_playing { "Stop listening" } else { "Hear the result" }
      </button>
      <button class="end" on.click={studio.cancel_merge()}>"Cancel"</button>
      <button class="primary" on.click={studio.accept_merge()}>
        "Merge, changing {merge.change_count().with_noun("note", "notes")}"
      </button>
    </footer>
  </AlertDialog>
}

view Skyline(title: Str, melody: List<Note>, highlighted: List<Bool>, ...figure) {
  <figure ...>
    <figcaption>{title}</figcaption>
    <div
      class="skyline"
      class.crowded-on-phone={melody.size > max_numbered_on_phone}
      class.crowded={melody.size > max_numbered}
      aria-hidden="true"
    >
      for step, note in melody key step {
        <div class="note-{note.number()}" class.highlighted={highlighted[step]}>
          if showing.marks.has(step) and note == showing.tune.notes[step] {
            <span class="pin"><Icon name={icons.pin}/></span>
          }
          <i style.height="{4 + note.number() * 5}px"></i>
          <small>"{step}"</small>
        </div>
      }
    </div>
  </figure>
}

view Conflict(merge: Merge, head: Size, number: Int) {
  <fieldset>
    <legend>"Conflict {number}: keep"</legend>
    for candidate in merge.candidates(head) key candidate.note.number() {
      marks = candidate.steps.filter(step => showing.marks.has(step))
      <label class="note-{candidate.note.number()}">
        <input
          type="radio"
          name="conflict-{head}"
          checked={merge.after.notes[head] == candidate.note}
          on.change={studio.keep_note_of(candidate.steps[0])}
        />
        <span>
          <b>{showing.scale.name_of(candidate.note)}</b>
          " from {wording.steps(candidate.steps)}"
          if not marks.is_empty() {
            " " <span class="pin"><Icon name={icons.pin}/>"pinned at {wording.steps(marks)}"</span>
          }
        </span>
      </label>
    }
  </fieldset>
}
