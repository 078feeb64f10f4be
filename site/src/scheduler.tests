import test_tabs { BrowserTab, css, open_tab, wait }
import ./page_helpers { click_cell, melody, zooms }
import ./speaker_helpers { FakeSpeaker, hushed, pitches, played }

with test_tabs, Speaker = FakeSpeaker {}

test "the loop can be shortened while it plays a late step" {
  tab = open_tab("/")
  tab.click("Play")
  wait(2900ms)
  tab.type("Length", "4")
  wait(850ms)
  expect pitches(:chimes)[13..] == [7, 4, 0, 4]
}

test "a tune that's spread out while it plays goes on in time, with its new rests" {
  tab = open_tab("/?tune=3-1232.major.600")
  tab.click("Play")
  wait(350ms)  // Ticks 0 to 3 have been scheduled.
  tab.click("Spread out")
  wait(1s)
  expect played(:chimes, 12).map(((pitch, tick, _)) => (pitch, tick))
    == [(0, 0), (2, 1), (4, 2), (2, 3), (4, 4), (2, 6), (0, 8), (2, 10)]
  expect hushed().is_empty()
}

// Between them, these use every control that can change the notes, and most that can't.
const tours: List<List<Text>> = [
  ["cell", "5", "Surprise me", "s", "Undo", "Redo", "Spread out", "Tempo", "Undo", "Redo"],
  ["Length", "Back to my tune", "8 steps, 5 families, starred", "Every 5th note", "Scale"],
  ["Also every 5th note", "Cancel", "Also every 9th note", "Off", "Chimes full speed"],
  ["Also every 5th note", "A from steps 5, 7, 13 and 15", "Merge, changing 6 notes"],
  [
    "Start from a phrase",
    "Your phrase",
    "16 steps, from step 2, 3 families free",
    "Use it",
    "Unpin",
  ],
  ["Album", "Moss garden 15 steps, every 2nd note", "Copy a link", "Step through", "cell"],
  ["Start from a phrase", "Your phrase", "Use it", "Surprise me", "Clear"],
]

fn use_control(tab: BrowserTab, control: Str) {
  match control {
    "cell" => click_cell(tab, 1, 2)
    "5" | "s" => tab.press(control)
    "Tempo" => tab.type(control, "400")
    "Length" => tab.type(control, "8")
    "Scale" => tab.type(control, "Minor")
    "Your phrase" => tab.type(control, "C D E G")
    else => tab.click(control)
  }
}

// The notes of the tune, of its copies, and of a merge that's under review.
fn notes_shown(tab: BrowserTab) -> List<Text> {
  zooms(tab) + [melody(tab)] + tab.texts(css("dialog.review label:has(:checked)"))
}

// The seconds from now until each tone that the speaker has been given.
fn waits() -> List<F64> {
  Speaker.play.calls.map(call => call.args.tone.start - page_seconds())
}

test "whatever changes the notes leaves nothing to do for 0.7 s, and nothing else delays a control" {
  tab = open_tab("/")
  tab.set_frame_rate(4)
  tab.click("Play")
  wait(1s)
  for control in tours[each(0..tours.size)] {
    before = notes_shown(tab)
    use_control(tab, control)
    (given, now) = (waits(), page_seconds())
    is_changed = notes_shown(tab) != before
    expect given.all(seconds => seconds <= if is_changed { 1.0 } else { 0.151 })
    wait(1s)
    expect waits().all(seconds => seconds <= 0.151)
    wait(1s)
    next = Speaker.play.calls[given.size].args.tone
    if is_changed { expect next.start - now > 0.7 }
  }
}
