import ./helpers { tune_of }

fn paces(zooms: Zooms) -> List<Int> { voices(zooms).map(voice => Int(voice.pace)) }

expect paces(Zooms { first: 3 }) == [1, 3, 9]
expect paces(Zooms { first: 5, second: 3 }) == [1, 3, 5, 15]

test "every voice plays the whole tune at its own pace" {
  tune = tune_of(each("3-12324535", "3x5-12024202", "3-181818"))
  for voice in voices(tune.shape().zooms) {
    var heard = List<Note>()
    for tick in 0..tune.notes.size * voice.pace {
      for entry in entries(tune, tick) {
        if entry.voice == voice { heard.push(entry.note) }
      }
    }

    expect heard == tune.notes
  }
}
