// The grid in which the melody is written, with a column for each step.
import icons { Icon }
import widgets/list_keys
import ./follower
import ./notes { Note, all_notes }
import ./player
import ./regrouped_line { RegroupedLine }
import ./shapes { Zoom, zoomed_step }
import ./showing
import ./studio
import ./toolbar { Toolbar }
import ./wording { listed, ordinal }

// In a window of 768 pixels, as on a tablet, about this many columns have room for a name such as
// E♭′. A longer loop gets smaller type.
const max_full_size_steps = 36

// Step 0 is often alone in its family, so step 1 makes a better first example.
var chosen_step: Size = 1
var hovered_step: Size? = none

live families = showing.tune.families
live length = showing.shape.length

// The loop may have been shortened since a step was chosen or pointed at.
live current_step: Size = min(@chosen_step, @length - 1)
live featured_step: Size = min(@hovered_step else @current_step, @length - 1)

fn write(step: Size, note: Note) {
  @chosen_step = step
  if studio.set_note(step, note) { player.audition(note) }
}

fn press_key(step: Size, event: KeyEvent) {
  if event.ctrl or event.alt or event.meta { return }
  if list_keys.move_for(event.key, :row) is some(move) {
    next = list_keys.item_after(move, step, @length, :wrap, _ => true) else return
    Window.focus("step-{next}")
  } else {
    write(step, note_for_key(event.key, showing.tune.notes[step]) else return)
  }

  @hovered_step = none
  event.prevent_default()
}

fn note_for_key(key: Str, note: Note) -> Note? {
  number = match key {
    "ArrowUp" => min(note.number() + 1, all_notes.size - 1)
    "ArrowDown" => max(note.number() - 1, 0)
    "Backspace" | "Delete" => 0
    else => try key.to_int()
  }

  all_notes.first_where(other => other.number() == number)
}

pub view Editor() {
  <section class="sheet" aria-labelledby="melody-title">
    <header>
      <h2 id="melody-title">"The melody"</h2>
      <FamilyCaption/>
      <Toolbar/>
    </header>
    <RegroupedLine/>
    <div class="scroller">
      <div
        class="roll"
        class.small-type={@length > max_full_size_steps}
        style.min-width="calc(var(--margin-width) + {@length} * var(--least-step-width))"
      >
        <span class="margin"></span>
        <Links/>
        <div class="margin" aria-hidden="true">
          <span>"step"</span>
          for note in all_notes.reversed() key note.number() {
            <span>{showing.scale.name_of(note)}</span>
          }
        </div>
        <div class="steps" on.pointerleave={@hovered_step = none}>
          for step, note in showing.tune.notes key step {
            <Column step={step} note={note} hidden_note={showing.hidden_notes[step]}/>
          }
        </div>
        for zoom in showing.zooms.all() { <ZoomedRow zoom={zoom}/> }
      </div>
    </div>
  </section>
}

view FamilyCaption() {
  relatives = @families.relatives(@featured_step)
  marks = @families.marks_in(@featured_step, showing.marks)

  <p id="family">
    if relatives.size == 1 {
      <strong>"Step {@featured_step}"</strong>
      " is a family of one. "
    } else if relatives.size == @length {
      <strong>"All {@length} steps"</strong>
      " are one family. "
    } else if relatives.size > 8 {
      <strong>"Step {@featured_step} and {relatives.size - 1} others"</strong>
      " are a family. "
    } else {
      <strong>"Steps {listed(relatives)}"</strong>
      " are a family. "
    }
    {advice(relatives.size, marks)}
  </p>
}

fn advice(family_size: Size, marks: [Size]) -> Str {
  if not marks.is_empty() { return "Your phrase pins its note." }
  if family_size == 1 { return "Pick any note for it." }
  if family_size == @length { return "Try another length for more freedom." }
  "Pick a note for one, and they all follow."
}

// An arc joins each step to the one that a zoom reads in its place.
view Links() {
  <svg class="links" viewBox="0 0 {@length} 1" preserveAspectRatio="none" aria-hidden="true">
    for zoom in showing.zooms.all() {
      for step in @families.steps() {
        target = zoomed_step(step, zoom, @length)
        if target == step { continue }
        <path
          d={arc(step, target, @length)}
          class.second={zoom != showing.zooms.first}
          class.featured={@families.are_linked(step, @featured_step)}
        />
      }
    }
  </svg>
}

fn arc(from: Int, to: Int, steps: Int) -> Text {
  span = F64((to - from).abs())
  height = 0.95 * (span / F64(steps)).sqrt()
  "M{min(from, to)}.5 1 A{span / 2.0} {height.to_fixed(2)} 0 0 1 {max(from, to)}.5 1"
}

// To the keyboard and to a screen reader, a column is a slider that runs from a rest upward.
view Column(step: Size, note: Note, hidden_note: Note?) {
  is_marked = showing.marks.has(step)

  <div
    id="step-{step}"
    class="step"
    class.featured={@families.are_linked(step, @featured_step)}
    class.heard={step == follower.step_heard(1)}
    class.marked={is_marked}
    role="slider"
    tabindex={if step == @current_step { 0 } else { -1 }}
    aria-label="Step {step}"
    aria-describedby="family"
    aria-orientation="vertical"
    aria-valuemin="0"
    aria-valuemax={all_notes.size - 1}
    aria-valuenow={note.number()}
    aria-valuetext={spoken(note, hidden_note, is_marked)}
    on.focus={@chosen_step = step}
    on.pointerenter={@hovered_step = step}
    on.keydown={press_key(step, event)}
  >
    if is_marked { <span class="pin"><Icon name={icons.pin}/></span> }
    <span class="step-number">"{step}"</span>
    for row in all_notes.reversed() key row.number() {
      <span
        class="cell note-{row.number()}"
        role="presentation"
        class.written={row == note}
        class.outlined={row == hidden_note}
        on.click={write(step, row)}
      >
        if row == note or row == hidden_note { <NoteName note={row}/> }
      </span>
    }
  </div>
}

fn spoken(note: Note, hidden_note: Note?, is_marked: Bool) -> Text {
  name = showing.scale.name_of(note)
  if is_marked { return "{name}, pinned" }
  hidden = hidden_note else return name
  "{name}, with your {showing.scale.name_of(hidden)} hidden"
}

// Spells out the zoomed melody under the grid, so that anyone can check that they agree.
view ZoomedRow(zoom: Zoom) {
  <span class="margin zoom-title" class.second={zoom != showing.zooms.first}>
    "every {ordinal(zoom)}"
  </span>
  <ol class="steps zoomed" aria-label="Every {ordinal(zoom)} step, and its note">
    for step in @families.steps() {
      source = zoomed_step(step, zoom, @length)
      note = showing.tune.notes[source]
      <li class="note-{note.number()}" class.heard={step == follower.step_heard(zoom)}>
        <small>"{source}"</small><b><NoteName note={note}/></b>
      </li>
    }
  </ol>
}

view NoteName(note: Note) {
  if note == :rest { "–" } else { "{showing.scale.name_of(note)}" }
}
