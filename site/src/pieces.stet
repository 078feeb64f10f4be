// A tune together with how it's to be played.
import ./codes
import ./scales { Scale }
import ./tunes { Tune }

pub const min_tempo = 100
pub const max_tempo = 600

// Steps a minute, in the fastest copy.
pub type Tempo = Int where min_tempo <= it <= max_tempo

pub data Piece { tune: Tune, scale: Scale, tempo: Tempo }

pub fn first_piece() -> Piece {
  tune = codes.decode("3-1343654583036505") else panic("the first tune doesn't contain itself")
  Piece { tune, scale: :pentatonic, tempo: 280 }
}
