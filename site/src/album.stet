// Some tunes to start from.
import ./codes
import ./pieces { Piece, Tempo }
import ./scales { Scale }

pub table Sample | title: Str       | scale: Scale | tempo: Tempo | code: Str {
  harbor         | "Harbor morning" | :pentatonic  | 280          | "3-1343654583036505"
  alberti        | "Alberti bass"   | :major       | 360          | "3x5-15351535"
  garden         | "Moss garden"    | :hirajoshi   | 200          | "2-155658635683633"
  tram           | "Hill tram"      | :major       | 340          | "5-135623505450675657862456"
  market         | "Night market"   | :hijaz       | 380          | "3-15456343254563434545734325457343"
  windows        | "Two windows"    | :pentatonic  | 360          | "3x7-1404620434856502350564743274648535726575"
}

pub fn Sample.piece(self) -> Piece {
  tune = codes.decode(@code) else panic("a sample doesn't contain itself")
  Piece { tune, scale: @scale, tempo: @tempo }
}

expect Sample.all.map(sample => sample.piece().tune.notes.size) == [16, 8, 15, 24, 32, 40]
