// A tune as a short line of text, for links and for saving. In "3x5-12320232", the zooms are 3 and
// 5, and then each step is a degree of the scale from 1 to 8, or 0 for a rest.
import ./notes { Degree, Note }
import ./shapes { Length, Shape, Zoom }
import ./tunes { Tune }

pub fn encode(tune: Tune) -> Text {
  zooms = tune.shape().zooms().map(zoom => "{zoom}").join("x")
  steps = tune.notes.map(note => "{note.number()}").join("")
  "{zooms}-{steps}"
}

// Gives none unless the text is a melody that contains itself.
pub fn decode(code: Str) -> Tune? {
  (zooms, some(steps)) = code.cut('-') else return none
  shape = try decode_shape(zooms, try Length.of(steps.size))
  var melody = List<Note>()
  for symbol in steps.bytes { melody.push(try decode_note(symbol)) }
  Tune.checked(shape, melody)
}

fn decode_note(symbol: u8) -> Note? {
  digit = Int(try symbol.to_digit(10))
  if digit == 0 { :rest } else { :pitch(try Degree.of(digit - 1)) }
}

fn decode_shape(zooms: Str, length: Length) -> Shape? {
  (first, rest) = zooms.cut('x')
  zoom = try Zoom.of(try first.to_int())
  second = rest else return Shape { length, zoom }
  second_zoom = try Zoom.of(try second.to_int())
  if second_zoom == zoom { none } else { Shape { length, zoom, second_zoom } }
}
