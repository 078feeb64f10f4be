// Everything that the composer can do to the piece.
import widgets/toasts
import ./album { Sample }
import ./drafts { Draft }
import ./notes { Note }
import ./offers { Offer }
import ./pieces { Tempo }
import ./saves
import ./scales { Scale }
import ./scheduler
import ./shapes { Length, Zoom, Zooms, max_length }
import ./showing
import ./timelines { Move, Slider }
import ./wording

task open_link {
  code = saves.link_code() else return
  linked = pieces.decode(code) else {
    toasts.show("That link doesn't hold a tune that contains itself.", kind: :warning)
    return
  }

  make(:open_link(Draft(linked), code))
}

// Returns false if a marked step is in the way.
pub fn set_note(step: Size, note: Note) -> Bool {
  marks = showing.draft.marks_against(step, note)
  if not marks.is_empty() {
    toasts.show("That family is pinned by {wording.steps(marks)}. Unpin to change it.")
  }

  change_to(showing.draft.with_note(step, note))
  marks.is_empty()
}

pub fn clear() { rewrite_free_families(showing.draft.cleared()) }

pub fn invent() {
  rewrite_free_families(showing.draft.with_surprise(u32(Random.below(1 << 32))))
}

pub fn spread_out() {
  if showing.draft.spread_out() is some(spread) {
    change_to(spread)
  } else if showing.shape.doubled() is none {
    toasts.show("A loop of more than {max_length / 2} steps has no room to double.")
  } else {
    toasts.show(
      "With an even zoom, rests in the gaps would stop the tune from containing itself. Spread out needs odd zooms."
    )
  }
}

pub fn open_sample(sample: Sample) { change_to(Draft(sample.piece())) }

pub fn use_offer(offer: Offer) { change_to(showing.draft.with_offer(offer)) }

pub fn unpin() { change_to(showing.draft.unpinned()) }

pub fn set_length(length: Length) {
  change_to(showing.draft.with_length(length), slider: :length)
}

pub fn set_zoom(zoom: Zoom) {
  set_zooms(Zooms.checked(zoom, showing.zooms.second) else return)
}

pub fn set_second_zoom(zoom: Zoom?) {
  set_zooms(Zooms.checked(showing.zooms.first, zoom) else return)
}

pub fn restore_your_tune() { change_to(showing.draft.restored()) }

pub fn keep_note_of(step: Size) { change_to(showing.draft.keeping(step)) }

pub fn accept_merge() { change_to(showing.draft.merged()) }

pub fn cancel_merge() { change_to(showing.draft.without_merge()) }

pub fn set_scale(chosen: Scale) { change_to(showing.draft.with_scale(chosen)) }

pub fn set_tempo(tempo: Tempo) { change_to(showing.draft.with_tempo(tempo), slider: :tempo) }

pub fn undo() { make(:undo) }

pub fn redo() { make(:redo) }

fn set_zooms(zooms: Zooms) { change_to(showing.draft.with_zooms(zooms)) }

fn rewrite_free_families(take changed: Draft) {
  if not showing.draft.has_free_family() {
    toasts.show("Every family has a pinned step. Unpin to change them.")
  }

  change_to(changed)
}

fn change_to(take changed: Draft, slider: Slider? = none) { make(:change(changed, slider)) }

// Every move comes through here. Saving and drawing new notes can hold the page up, so enough of
// the tune to outlast that is scheduled first.
fn make(take move: Move) {
  before = showing.draft
  outcome = showing.apply(move)
  if changes_notes(before, showing.draft) { scheduler.schedule_ahead(:holdup) }
  saves.keep(outcome, showing.draft)
}

fn changes_notes(before: Draft, after: Draft) -> Bool {
  after.piece.tune != before.piece.tune
    or after.piece.scale != before.piece.scale
    or after.pending_merge != before.pending_merge
}
