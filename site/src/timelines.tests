import ./album { Sample }
import ./shapes { Zooms }

fn on_link() -> Timeline {
  var timeline = Timeline([Draft(Sample.garden.piece())], Draft(Sample.harbor.piece()))
  expect timeline.apply(:open_link(Draft(Sample.alberti.piece()), "code")) == :nothing_to_keep
  timeline
}

test "Undo and Redo are changes, except to and from a link that has only been looked at" {
  var timeline = on_link()
  for (move, outcome) in [
    (Move.undo, Outcome.back_from_link),
    (Move.undo, Outcome.changed),
    (Move.undo, Outcome.nothing_to_keep),
    (Move.redo, Outcome.changed),
    (Move.redo, Outcome.back_to_link("code")),
    (Move.redo, Outcome.nothing_to_keep),
  ] {
    expect timeline.apply(move) == outcome
  }
}

test "after a change, a link's piece is like any other" {
  var timeline = on_link()
  for move in [Move.change(timeline.draft().cleared(), none), :undo, :undo, :redo] {
    expect timeline.apply(move) == :changed
  }

  expect timeline.draft().piece == Sample.alberti.piece()
}

test "a review doesn't change a link's piece, and Redo doesn't lead back into it" {
  var timeline = on_link()
  expect timeline.apply(:change(timeline.draft().with_zooms(Zooms { first: 3, second: 2 }), none))
    == :nothing_to_keep
  expect timeline.draft().pending_merge is not none
  expect timeline.apply(:undo) == :back_from_link
  expect timeline.apply(:redo) == :back_to_link("code") and timeline.draft().pending_merge is none
}
