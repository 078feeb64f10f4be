// The piece that's being composed, and every change that can be made to it.
import extra/undo { History }
import ./notes { Note }
import ./pieces { Piece }

pub var piece = pieces.first_piece()
var history = History<Piece>.new()

pub live tune = @piece.tune
pub live shape = @tune.shape()
pub live scale = @piece.scale
pub live can_undo = @history.can_undo()
pub live can_redo = @history.can_redo()

pub fn set_note(step: Size, note: Note) {
  commit(Piece { ..@piece, tune: @tune.with_note(step, note) })
}

pub fn go_back() { @history.undo(edit @piece) }

pub fn go_forward() { @history.redo(edit @piece) }

fn commit(take changed: Piece) {
  if changed == @piece { return }
  @history.record(@piece)
  @piece = changed
}
