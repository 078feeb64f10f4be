import ./codes
import ./phrases { Phrase }
import ./scales { Scale }
import ./shapes { Shape }
import ./tunes { Tune }

pub fn tune_of(code: Str) -> Tune { codes.decode(code) else panic("the test's tune isn't valid") }

pub fn phrase_of(typed: Str, scale: Scale = :pentatonic) -> Phrase {
  :accepted(phrase) = phrases.read(typed, scale) else panic("the test's phrase isn't valid")
  phrase
}

// The earliest step that the zooms tie each step to, found the slow way.
pub fn heads_by_hand(shape: Shape) -> List<Int> {
  var first = List.filled_by(shape.length, step => Int(step))
  for _ in 0..shape.length {
    for step in 0..shape.length {
      for zoom in [shape.zooms.first, shape.zooms.second else shape.zooms.first] {
        other = Int(step) * zoom % shape.length
        first[step] = min(first[step], first[other])
        first[other] = first[step]
      }
    }
  }

  first
}
