// What's showing, for the views and the player to read.
import ./saves
import ./timelines { Move, Outcome }

var timeline = saves.load()

pub live draft = @timeline.draft()
pub live can_undo = @timeline.can_undo()
pub live can_redo = @timeline.can_redo()

pub live piece = @draft.piece
pub live pending_merge = @draft.pending_merge
pub live tune = @piece.tune
pub live shape = @tune.shape()
pub live zooms = @shape.zooms
pub live scale = @piece.scale
pub live your_tune_length = @draft.your_tune.shape().length
pub live is_regrouped = @draft.is_regrouped()
pub live hidden_notes = @draft.hidden_notes()
pub live hidden_count = @draft.hidden_count()
pub live marks = @draft.marks()
pub live is_broken = @draft.is_broken()
pub live merge_unpins = @draft.merge_unpins()
pub live has_pins = not @draft.pins.is_empty()

// This is for studio.stet alone, which also schedules the tune ahead and keeps the outcome.
pub fn apply(take move: Move) -> Outcome { @timeline.apply(move) }
