// The piece that's being composed, and every change that can be made to it.
import router
import storage
import extra/undo { History }
import widgets/toasts
import ./album { Sample }
import ./drafts { Draft }
import ./notebooks { Entry, Notebook, max_entries }
import ./notes { Note }
import ./offers { Offer }
import ./pieces { Piece, Tempo }
import ./player
import ./scales { Scale }
import ./shapes { Length, Shape, Zoom, max_length }
import ./wording

// A run of changes from one slider is undone as one.
type Slider = length | tempo

// Earlier versions of the page saved a single piece, with which a notebook begins.
live lone_piece = storage.slot("piece", Text())
live first_draft = Draft(pieces.decode(@lone_piece.value) else Sample.harbor.piece())
live notebook = storage.slot("notebook", Notebook(Entry(@first_draft)))

var draft = @notebook.value.latest() else @first_draft
var history = history_of(@notebook.value)
var last_slider: Slider? = none

// The code in the link that was opened, until there's a change. Till then its piece is the
// history's last step, so it's showing whenever there's nothing to redo.
var untouched_link: Text? = none
live link_showing = if @history.can_redo() { none } else { @untouched_link }

// Undo never leads back into a review.
live settled = @draft.without_merge()

pub live piece = @draft.piece
pub live pending_merge = @draft.pending_merge
pub live tune = @piece.tune
pub live shape = @tune.shape()
pub live scale = @piece.scale
pub live original_length = @draft.original.shape().length
pub live is_regrouped = @draft.is_regrouped()
pub live hidden_notes = @draft.hidden_notes()
pub live hidden_count = @draft.hidden_count()
pub live marks = @draft.marks()
pub live is_broken = @draft.is_broken()
pub live merge_unpins = @draft.merge_unpins()
pub live has_pins = not @draft.pins.is_empty()
pub live can_undo = @history.can_undo()
pub live can_redo = @history.can_redo()

// A piece from a link isn't saved until it's changed, and Undo leads back to one's own.
task open_link {
  code = router.query("tune") else return
  linked = pieces.decode(code) else {
    toasts.show("That link doesn't hold a tune that contains itself.", kind: :warning)
    return
  }

  @history.record(@settled)
  start_from(Draft(linked))
  @untouched_link = code
}

// Returns false if a pin is in the way.
pub fn set_note(step: Size, note: Note) -> Bool {
  pins = @draft.pins_against(step, note)
  if not pins.is_empty() {
    toasts.show("That family is pinned by {wording.steps(pins)}. Unpin to change it.")
  }

  commit(@draft.with_note(step, note))
  pins.is_empty()
}

pub fn clear() { rewrite_free_families(@draft.cleared()) }

pub fn invent() {
  rewrite_free_families(@draft.with_surprise(u32(Random.below(1 << 32))))
}

pub fn spread_out() {
  if @draft.spread_out() is some(spread) {
    commit(spread)
  } else if @shape.doubled() is none {
    toasts.show("A loop of more than {max_length / 2} steps has no room to double.")
  } else {
    toasts.show(
      "With an even zoom, rests in the gaps would stop the tune from containing itself. Spread out needs odd zooms."
    )
  }
}

pub fn open(take opened: Piece) { commit(Draft(opened)) }

pub fn use_offer(offer: Offer) { commit(@draft.with_offer(offer)) }

pub fn unpin() { commit(@draft.unpinned()) }

pub fn set_length(length: Length) { commit(@draft.with_length(length), slider: :length) }

pub fn set_zoom(zoom: Zoom) { commit(@draft.with_zooms(zoom, @shape.second_zoom)) }

pub fn set_second_zoom(second_zoom: Zoom?) { commit(@draft.with_zooms(@shape.zoom, second_zoom)) }

pub fn restore_original() { commit(@draft.restored()) }

pub fn keep_note_of(step: Size) { commit(@draft.keeping(step)) }

pub fn accept_merge() { commit(@draft.merged()) }

pub fn cancel_merge() { commit(@draft.without_merge()) }

pub fn set_scale(chosen: Scale) { commit(@draft.with_scale(chosen)) }

pub fn set_tempo(tempo: Tempo) { commit(@draft.with_tempo(tempo), slider: :tempo) }

pub fn go_back() {
  var restored = @settled
  was_only_looking = @link_showing is not none
  if not @history.undo(edit restored) { return }
  start_from(restored)

  // Saving one's own piece again would put it ahead of what another tab has composed since.
  if was_only_looking { leave_link() } else { save() }
}

pub fn go_forward() {
  var restored = @settled
  if not @history.redo(edit restored) { return }
  start_from(restored)
  if @link_showing is some(code) { router.replace("./?tune={code}") } else { save() }
}

fn history_of(saved: Notebook) -> History<Draft> {
  var earlier = saved.drafts()
  _ = earlier.pop()  // The last is the one that's showing.
  var steps = History<Draft>.new(max_steps: 2 * max_entries)
  for step in take earlier { steps.record(step) }
  steps
}

fn start_from(take shown: Draft) {
  show(shown)
  @last_slider = none
}

// Every change comes through here, so that the player is ready before it's saved or drawn.
fn show(take shown: Draft) {
  changes_notes = shown.piece.tune != @tune
    or shown.piece.scale != @scale
    or shown.pending_merge != @pending_merge
  @draft = shown
  if changes_notes { player.prepare_for_holdup() }
}

fn rewrite_free_families(take changed: Draft) {
  if not @draft.has_free_family() {
    toasts.show("Every family has a pinned step. Unpin to change them.")
  }

  commit(changed)
}

fn commit(take changed: Draft, slider: Slider? = none) {
  previous = @settled
  show(changed)
  if previous == @settled { return }
  if slider is none or slider != @last_slider { @history.record(previous) }
  @last_slider = slider
  @untouched_link = none
  save()
}

fn save() {
  entry = Entry(@draft)
  @notebook.change(it => it.write(entry))
  leave_link()
}

// A reload would otherwise open the link's piece over the one that's showing.
fn leave_link() {
  if router.query("tune") is not none { router.replace("./") }
}
