import ./helpers { tune_of }

fn under_review() -> Draft {
  Draft(Piece { tune: tune_of("3-12324535"), scale: :major, tempo: 280 }).with_zooms(3, 5)
}

expect under_review().piece.encode() == "3-12324535.major.280"
expect under_review().merged().piece.encode() == "3x5-12324232.major.280"

test "a change to the tune withdraws a merge, which then can't overwrite it" {
  edited = under_review().with_tune(tune_of("3-82324535"))
  expect edited.merged().piece.encode() == "3-82324535.major.280"
  expect under_review().with_length(4).merged().piece.encode() == "3-1232.major.280"
}

test "a merge keeps the choices, the scale and the tempo that were set during its review" {
  settled = under_review().keeping(5).with_scale(:minor).with_tempo(100)
  expect settled.merged().piece.encode() == "3x5-15354535.minor.100"
}

test "two equal zooms are ignored" (zoom: Zoom) {
  expect under_review().with_zooms(zoom, zoom) == under_review()
}

test "a slide loses nothing, even with a new scale, tempo or lone zoom on the way" {
  flat = under_review().with_length(9).with_scale(:minor).with_tempo(100)
  expect flat.piece.encode() == "3-111111111.minor.100"
  back = flat.with_zooms(2, none).with_length(8).with_zooms(3, none)
  expect back.piece.encode() == "3-12324535.minor.100"
}
