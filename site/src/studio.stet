// The piece that's being composed, and every change that can be made to it.
import ./pieces

pub var piece = pieces.first_piece()

pub live tune = @piece.tune
pub live shape = @tune.shape()
pub live scale = @piece.scale
