import ./families { Families }

test "a code reads back as the same tune" (shape: Shape, first: Note, others: List<Note>) {
  sketch = List.filled_by(shape.length, step => others.get(step) else first)
  tune = Tune(Families(shape), sketch)
  expect decode(encode(tune)) == tune
}

test "a code with two equal zooms is refused" (zoom: Zoom, length: Length) {
  expect decode("{zoom}x{zoom}-{"1".repeat(length)}") is none
}

expect decode("3-1808")?.notes == [:pitch(0), :pitch(7), :rest, :pitch(7)]

test "a melody that doesn't contain itself is refused, even if only by a rest" {
  expect decode(each("3-1234", "3-1230", "3x5-12320636")) is none
}

test "a damaged code is refused" {
  expect decode(each("", "3", "3-", "3-111", "1-1111", "10-1111", "3x-1111", "3-9999", "3-é11"))
    is none
  expect decode("3-{"1".repeat(65)}") is none
}
