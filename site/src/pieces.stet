// A tune together with how it's to be played.
import ./scales { Scale }
import ./tunes { Tune }

pub const min_tempo = 100
pub const max_tempo = 600

// Steps a minute, in the fastest copy.
pub type Tempo = Int where min_tempo <= it <= max_tempo

pub data Piece { tune: Tune, scale: Scale, tempo: Tempo }
