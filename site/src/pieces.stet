// A tune together with how it's to be played.
import ./codes
import ./scales { Scale }
import ./tunes { Tune }

pub const min_tempo = 100
pub const max_tempo = 600

// Steps a minute, in the fastest copy.
pub type Tempo = Int where min_tempo <= it <= max_tempo

pub data Piece { tune: Tune, scale: Scale, tempo: Tempo }

// The tune's code, the scale and the tempo, as in "3-12324535.major.280".
pub fn Piece.encode(self) -> Text { "{codes.encode(@tune)}.{@scale.name}.{@tempo}" }

pub fn decode(code: Str) -> Piece? {
  [tune, scale, tempo] = code.split('.').list() else return none
  Piece {
    tune: try codes.decode(tune),
    scale: try Scale.from_name(scale),
    tempo: try Tempo.of(try tempo.to_int()),
  }
}

// Whatever piece is saved or sent, the same one is read back.
pub proof fn reads_back(piece: Piece) {
  claim decode(piece.encode()) is some(back)
    and back.tune.notes == piece.tune.notes
    and back.tune.shape() == piece.tune.shape()
    and back.scale == piece.scale
    and back.tempo == piece.tempo

  codes.reads_back(piece.tune)
}
