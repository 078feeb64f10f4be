// Chooses what plays: which tune, which of its copies, and whether it keeps falling.
import ./instruments { Instrument }
import ./score
import ./showing
import ./tunes { Tune }

pub var is_endless = false
pub var muted = Set<Instrument>()

// A tune from the finder, for as long as it's being played.
var offered: Tune? = none
pub live is_offer = @offered is not none

// An offer, or the outcome of a merge that's under review, is heard in place of what's showing.
live stand_in = if @is_offer { @offered } else { showing.pending_merge?.after }
pub live has_stand_in = @stand_in is not none
pub live tune = @stand_in else showing.tune
pub live beat_seconds = 60.0 / F64(showing.piece.tempo)

// The copies of what's showing, each of which has a box to untick.
pub live voices = score.voices(showing.zooms)

pub fn set_offer(take chosen: Tune?) { @offered = chosen }

pub fn set_endless(is_on: Bool) { @is_endless = is_on }

pub fn toggle_muted(instrument: Instrument) {
  if @muted.has(instrument) { @muted.swap_remove(instrument) } else { @muted.add(instrument) }
}
