// The piece that's being composed, and every change that can be made to it.
import router
import storage
import extra/undo { History }
import widgets/toasts
import ./album { Sample }
import ./merges { Merge }
import ./muse
import ./notes { Note }
import ./pieces { Piece, Tempo }
import ./scales { Scale }
import ./shapes { Length, Shape, Zoom }
import ./tunes { Tune }

// A run of changes from one slider is undone as one.
type Slider = length | tempo

live saved = storage.slot("piece", Text())

pub var piece = pieces.decode(@saved.value) else Sample.harbor.piece()
var history = History<Piece>.new()
var last_slider: Slider? = none

// The tune as it was when its notes were last chosen. Each new shape is worked out from this one,
// so passing through a length with few families doesn't flatten the melody for good.
var original = @piece.tune

// A second zoom whose conflicts are being shown. The piece doesn't change until it's accepted.
pub var pending_merge: Merge? = none

pub live tune = @piece.tune
pub live shape = @tune.shape()
pub live scale = @piece.scale
pub live can_undo = @history.can_undo()
pub live can_redo = @history.can_redo()

// A piece from a link isn't saved until it's changed, and Undo leads back to one's own.
task open_link {
  code = router.query("tune") else return
  linked = pieces.decode(code) else {
    toasts.show("That link doesn't hold a tune that contains itself.", kind: :warning)
    return
  }

  @history.record(@piece)
  @piece = linked
  start_from_here()
}

pub fn set_note(step: Size, note: Note) {
  if @tune.notes[step] != note { compose(@tune.with_note(step, note)) }
}

pub fn clear() {
  compose(Tune(@tune.families, List.filled(@shape.length, Note.rest)))
}

pub fn invent() {
  compose(muse.invent(@tune.families, u32(Random.below(1 << 32))))
}

pub fn open(take opened: Piece) {
  commit(opened)
  start_from_here()
}

pub fn set_length(length: Length) { reshape(Shape { ..@shape, length }, slider: :length) }

pub fn set_zoom(zoom: Zoom) {
  if zoom == @shape.second_zoom { return }
  wanted = Shape { ..@shape, zoom }
  if wanted.second_zoom is none { reshape(wanted) } else { propose_merge(wanted) }
}

pub fn set_second_zoom(second_zoom: Zoom?) {
  if second_zoom != @shape.zoom { propose_merge(Shape { ..@shape, second_zoom }) }
}

fn propose_merge(wanted: Shape) {
  if wanted == @shape { return }
  merge = Merge(@tune, wanted)
  if merge.conflicts().is_empty() { compose(merge.after) } else { @pending_merge = merge }
}

pub fn keep_note_of(step: Size) { @pending_merge = @pending_merge?.keeping(step) }

pub fn accept_merge() {
  if @pending_merge.take() is some(merge) { compose(merge.after) }
}

pub fn cancel_merge() { @pending_merge = none }

pub fn set_scale(chosen: Scale) { commit(Piece { ..@piece, scale: chosen }) }

pub fn set_tempo(tempo: Tempo) { commit(Piece { ..@piece, tempo }, slider: :tempo) }

pub fn go_back() {
  if not @history.undo(edit @piece) { return }
  start_from_here()
  save()
}

pub fn go_forward() {
  if not @history.redo(edit @piece) { return }
  start_from_here()
  save()
}

fn start_from_here() {
  @original = @tune
  @last_slider = none
}

fn compose(take composed: Tune) { open(Piece { ..@piece, tune: composed }) }

fn reshape(wanted: Shape, slider: Slider? = none) {
  commit(Piece { ..@piece, tune: @original.reshaped(wanted) }, slider: slider)
}

fn commit(take changed: Piece, slider: Slider? = none) {
  if changed == @piece { return }
  if slider is none or slider != @last_slider { @history.record(@piece) }
  @last_slider = slider
  @piece = changed
  save()
}

fn save() {
  @saved.set(@piece.encode())

  // A reload would otherwise open the link's piece over the changed one.
  if router.query("tune") is not none { router.replace("./") }
}
