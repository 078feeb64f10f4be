import ./codes { encode }
import ./helpers { tune_of }

test "editing a step changes its whole family, to a pitch or to a rest" {
  tune = tune_of("3-12324535")
  expect encode(tune.with_note(3, :pitch(7))) == "3-18384535"
  expect encode(tune.with_note(2, :rest)) == "3-12024505"
}

test "in a new shape, each family takes the note that its first step had" {
  tune = tune_of("3-12324535")
  expect encode(tune.reshaped(Shape { length: 7, zoom: 2 })) == "2-1222222"
  expect encode(tune.reshaped(Shape { length: 13, zoom: 3 })) == "3-1232433552454"
}

test "a tune contains itself after any edits" (shape: Shape, edits: List<(u8, Note)>) {
  var tune = tune_of("3-12324535").reshaped(shape)
  for (place, note) in edits { tune = tune.with_note(Int(place) % shape.length, note) }

  for zoom in shape.zooms() {
    var laps = List<Note>()
    for _ in 0..zoom { laps.extend(tune.notes) }
    expect laps.chunks(zoom).map(chunk => chunk[0]) == tune.notes
  }
}
