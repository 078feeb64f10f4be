import ./album { Sample }
import ./helpers { heads_by_hand, phrase_of, tune_of }
import ./shapes { Zoom }

fn under_review() -> Draft {
  Draft(Piece { tune: tune_of("3-12324535"), scale: :major, tempo: 280 })
    .with_zooms(Zooms { first: 3, second: 5 })
}

expect under_review().piece.encode() == "3-12324535.major.280"
expect under_review().merged().piece.encode() == "3x5-12324232.major.280"

test "a change to the tune withdraws a merge, which then can't overwrite it" {
  edited = under_review().with_tune(tune_of("3-82324535"))
  expect edited.merged().piece.encode() == "3-82324535.major.280"
  expect under_review().with_length(4).merged().piece.encode() == "3-1232.major.280"
}

test "a merge keeps the choices, the scale and the tempo that were set during its review" {
  settled = under_review().keeping(5).with_scale(:minor).with_tempo(100)
  expect settled.merged().piece.encode() == "3x5-15354535.minor.100"
}

test "spreading out takes the notes that are showing, and withdraws a merge" {
  expect under_review().spread_out()?.merged().piece.encode() == "3-1020302040503050.major.280"
  expect under_review().with_length(4).spread_out()?.your_tune == tune_of("3-10203020")
}

test "a slide loses nothing, even with a new scale, tempo or lone zoom on the way" {
  flat = under_review().with_length(9).with_scale(:minor).with_tempo(100)
  expect flat.piece.encode() == "3-111111111.minor.100"
  back = flat.with_zooms(Zooms { first: 2 }).with_length(8).with_zooms(Zooms { first: 3 })
  expect back.piece.encode() == "3-12324535.minor.100"
}

// Each step takes the note of the earliest step that the zooms tie it to, found the slow way.
fn regrouped_by_hand(melody: [Note], shape: Shape) -> List<Note> {
  heads_by_hand(shape).map(step => melody[step % melody.size])
}

type Move = length(Length) | zoom(Zoom) | second_zoom(Zoom?)

test "every move shows the tune regrouped, or else opens a review" (sample: Sample, moves: [Move]) {
  your_tune = sample.piece().tune
  var draft = Draft(sample.piece())
  for move in moves {
    (before, showing) = (draft.shape(), draft.piece.tune.notes)
    var length = before.length, zoom = before.zooms.first, second_zoom = before.zooms.second
    match move {
      :length(chosen) => length = chosen
      :zoom(chosen) => zoom = chosen
      :second_zoom(chosen) => second_zoom = chosen
    }

    if second_zoom == zoom { continue }
    wanted = Shape { length, zooms: Zooms { first: zoom, second: second_zoom } }
    is_slide = move is :length(_)
    draft = if is_slide { draft.with_length(length) } else { draft.with_zooms(wanted.zooms) }
    needs_review =
      not is_slide and second_zoom is not none and regrouped_by_hand(showing, wanted) != showing
    expect (draft.pending_merge is not none) == needs_review
    expect draft.shape() == if needs_review { before } else { wanted }
    expect draft.piece.tune.notes == regrouped_by_hand(your_tune.notes, draft.shape())
    draft = draft.without_merge()
  }
}

// A length is in bars of four steps, at which the phrase is often still whole.
type Bars = Int where 1 <= it <= 16

type Change =
  | length(Bars)
  | zooms(Zooms)
  | write(Size, Note)
  | clear
  | surprise(u32)
  | spread
  | back

test "the pins follow a plain model through any changes" (changes: [Change]) {
  offer =
    offers.find(phrase_of("C ? E G"), Zooms { first: 5 }).first_where(other => other.length() == 8)
  var draft = Draft(Sample.harbor.piece()).with_offer(offer else panic("8 steps hold the phrase"))
  var pinned: List<(Size, Note)> = [(0, :pitch(0)), (2, :pitch(2)), (3, :pitch(3))]
  for change in changes {
    (before, was_whole) = (draft, shows(draft, pinned))
    draft = match change {
      :length(bars) => draft.with_length(4 * bars)
      :zooms(zooms) => draft.with_zooms(zooms).merged()
      :write(step, note) => draft.with_note(step % draft.shape().length, note)
      :clear => draft.cleared()
      :surprise(seed) => draft.with_surprise(seed)
      :spread => draft.spread_out() else draft
      :back => draft.restored()
    }

    if change is :spread and draft != before {
      pinned = pinned.map(((step, note)) => (2 * step, note))
    }

    if was_whole and change is not :length(_) | :zooms(_) { expect shows(draft, pinned) }
    if draft.your_tune != before.your_tune and not (was_whole and shows(draft, pinned)) {
      pinned = []
    }

    expect draft.pins == pinned.map(pin => pin.0)
    expect draft.marks() == draft.pins.filter(_ => shows(draft, pinned))
  }
}

fn shows(draft: Draft, pinned: [(Size, Note)]) -> Bool {
  pinned.all(((step, note)) => draft.piece.tune.notes.get(step) == note)
}
