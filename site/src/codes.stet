// A tune as a short line of text, for links and for saving. In "3x5-12320232", the zooms are 3 and
// 5, and then each step is a degree of the scale from 1 to 8, or 0 for a rest.
import ./notes { Degree, Note }
import ./shapes { Length, Shape, Zoom, Zooms }
import ./tunes { Tune }

pub fn encode(tune: Tune) -> Text {
  // A piece's code has full stops between its parts.
  claim not result.bytes.has('.')

  "{encode_zooms(tune.shape().zooms)}-{encode_melody(tune.notes)}"
}

fn encode_zooms(zooms: Zooms) -> Text {
  claim not result.bytes.has('-') and not result.bytes.has('.')
  claim decode_zooms(result) == zooms

  if zooms.second is some(second) { "{zooms.first}x{second}" } else { "{zooms.first}" }
}

fn encode_melody(melody: [Note]) -> Text {
  claim spells(result, melody)

  var steps = ""
  for note in melody { steps.push('0' + u8(note.number())) }
  steps
}

spec fn spells(steps: [u8], melody: [Note]) -> Bool {
  steps.size == melody.size
    and every step in 0..melody.size { decode_note(steps[step]) == melody[step] }
}

// Gives none unless the text is a melody that contains itself.
pub fn decode(code: Str) -> Tune? {
  (zooms, some(steps)) = code.cut('-') else return none
  shape = Shape { length: try Length.of(steps.size), zooms: try decode_zooms(zooms) }
  Tune.checked(shape, try decode_melody(steps))
}

fn decode_melody(steps: [u8]) -> List<Note>? {
  claim every written: List<Note> {
    if spells(steps, written) { result == written }
  }

  var melody = List<Note>()
  for symbol in steps { melody.push(try decode_note(symbol)) }
  melody
}

fn decode_note(symbol: u8) -> Note? {
  digit = Int(try symbol.to_digit(10))
  if digit == 0 { :rest } else { :pitch(try Degree.of(digit - 1)) }
}

fn decode_zooms(code: Str) -> Zooms? {
  (start, rest) = code.cut('x')
  first = try Zoom.of(try start.to_int())
  second = rest else return Zooms { first }
  Zooms.checked(first, try Zoom.of(try second.to_int()))
}

// No tune is lost or changed by being written down.
pub proof fn reads_back(tune: Tune) {
  claim decode(encode(tune)) is some(back)
    and back.notes == tune.notes
    and back.shape() == tune.shape()
}
