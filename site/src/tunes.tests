import ./codes { encode }
import ./helpers { tune_of }
import ./shapes { Zooms }

test "editing a step changes its whole family, to a pitch or to a rest" {
  tune = tune_of("3-12324535")
  expect encode(tune.with_note(3, :pitch(7))) == "3-18384535"
  expect encode(tune.with_note(2, :rest)) == "3-12024505"
}

test "in a new shape, each family takes the note that its first step had" {
  tune = tune_of("3-12324535")
  expect encode(tune.reshaped(Shape { length: 7, zooms: Zooms { first: 2 } })) == "2-1222222"
  expect encode(tune.reshaped(Shape { length: 13, zooms: Zooms { first: 3 } })) == "3-1232433552454"
}

test "a tune contains itself after any edits" (shape: Shape, edits: List<(u8, Note)>) {
  var tune = tune_of("3-12324535").reshaped(shape)
  for (place, note) in edits { tune = tune.with_note(Int(place) % shape.length, note) }

  for zoom in shape.zooms.all() {
    var laps = List<Note>()
    for _ in 0..zoom { laps.extend(tune.notes) }
    expect laps.chunks(zoom).map(chunk => chunk[0]) == tune.notes
  }
}

fn spread_code(code: Str) -> Text? { tune_of(code).spread_out().map(spread => encode(spread)) }

test "spreading out puts a rest after every step, and moves a rest like any other note" {
  expect spread_code("3-1202") == "3-10200020"
  expect spread_code("3x5-15351535") == "3x5-1050305010503050"
}

test "32 steps have room to double, and 33 don't" {
  expect spread_code("3-{"1".repeat(32)}") == "3-{"10".repeat(32)}"
  expect spread_code("3-{"1".repeat(33)}") is none
}

test "with an even zoom, only a silent loop can be spread out" {
  expect spread_code(each("2-1223233", "3x2-12222", "4x3-10000")) is none
  expect spread_code("2-00000") == "2-0000000000"
}

test "a lone note in any family is spread out exactly when every zoom is odd" (shape: Shape) {
  silence = tune_of("3-0000").reshaped(shape)
  for head in silence.families.all() {
    tune = silence.with_note(head, :pitch(0))
    var spaced = List<Note>()
    for note in tune.notes { spaced.extend([note, :rest]) }
    can_spread = shape.length <= 32 and shape.zooms.all().all(zoom => zoom % 2 == 1)
    expect tune.spread_out()?.notes == if can_spread { some(spaced) } else { none }
  }
}
