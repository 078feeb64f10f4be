import test_tabs { css, open_tab, wait }
import ./speaker { Speaker }
import ./speaker_helpers { FakeSpeaker, pitches }

with test_tabs, Speaker = FakeSpeaker {}

test "while a merge is heard, no balloon names the note that it has replaced" {
  tab = open_tab("/")
  for button in ["Also every 5th note", "A from steps 5, 7, 13 and 15", "Hear the result"] {
    tab.click(button)
  }

  wait(400ms)  // This is during tick 1, whose E has become an A.
  expect pitches(:chimes) == [0, 9] and not tab.texts(css(".balloon")).has("E")
}

test "a balloon names the note that its copy is sounding, however the tune came to be played" {
  routes: List<List<Text>> = [
    ["Play"],
    ["Also every 9th note", "Harp 1/3 speed", "Play"],
    ["Also every 5th note", "Cancel", "Play"],
    ["Also every 5th note", "Merge, changing 2 notes", "Play"],
    ["Also every 5th note", "Hear the result"],
    ["Also every 9th note", "Every 5th note", "Hear the result"],
  ]
  tab = open_tab("/?tune=3-12324535.major.100")
  for button in routes[each(0..routes.size)] { tab.click(button) }
  letters = "C - D - E F - G".words().list()
  wait(400ms)
  for _ in 0..8 {
    expect tab.count(css(".balloon")) > 0 or tab.is_visible("Stop listening")
    for pace in [1, 3, 5, 9, 15, 27] {
      sounding = Speaker.play.calls.last_where(
        call => call.args.tone.seconds.is_near(0.6 * F64(pace), 0.001)
      )
      for name in tab.texts(css("[data-pace='{pace}'] > .balloon")) {
        expect sounding is some(call) and name == letters[call.args.tone.semitones]
      }
    }

    wait(600ms)
  }
}
