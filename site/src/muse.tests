import ./shapes { Shape }

test "an invented tune is varied, and isn't mostly rests" {
  for seed in 0..50 {
    melody = invent(Families(Shape { length: 26, zoom: 3 }), u32(seed)).notes
    expect Set.of(melody).size >= 5 and melody.count(note => note == :rest) <= 8
  }
}
