// Stepping through a hole, which takes in the player, its parts and the postcards.
import test_tabs { BrowserTab, css, open_tab, wait }
import ./speaker { Speaker }
import ./speaker_helpers { FakeSpeaker, tones }

with test_tabs, Speaker = FakeSpeaker {}

fn front_sky(tab: BrowserTab) -> Int? {
  [0, 1, 2, 3].first_where(sky => tab.count(css(".camera > .sky-{sky}")) == 1)
}

test "stepping through brings the next card to the front, and the same tune at the same speed" {
  tab = open_tab("/")
  tab.type("Tempo", "300")
  tab.double_click("Step through")
  wait(2s)
  expect tab.attribute(css(".camera"), "transform") is not none and front_sky(tab) == 0
  wait(10s)
  expect tab.attribute(css(".camera"), "transform") is none and front_sky(tab) == 1

  // Only the first note of the dive was at full volume, and it landed on step 12.
  landed = tones(:chimes).filter(tone => tone.volume == 1.0)[1..]
  expect landed[..7].map(tone => tone.semitones) == [12, 9, 9, 0, 4, 7, 4]
  expect landed.all(tone => tone.seconds == 0.2)
}

test "in a dive the front card's copy fades out as the next card's fades in" {
  tab = open_tab("/?tune=3-1232.major.600")
  tab.set_frame_rate(4)
  tab.click("Step through")
  wait(3s)

  // The dive takes 36 ticks, and has doubled the speed by tick 18, when both cards begin a note.
  (front, behind) = (tones(:chimes)[24], tones(:chimes)[25])
  expect front.start == behind.start
  expect front.volume.is_near(0.37, 0.01) and behind.volume.is_near(0.63, 0.01)
}

test "in a dive the camera moves between notes too" {
  tab = open_tab("/?tune=3-1232.major.100")
  tab.click("Step through")
  var views = Set<Text?>()
  for _ in 0..3 {
    wait(200ms)  // The first note lasts 600 ms.
    views.add(tab.attribute(css(".camera"), "transform"))
  }

  expect views.size == 3
}

test "a dive that's interrupted by Stop or a new zoom leaves the front card in place" {
  tab = open_tab("/")
  tab.click("Step through")
  wait(2s)
  tab.click(each("Stop", "Every 5th note"))
  wait(5s)
  expect tab.attribute(css(".camera"), "transform") is none and front_sky(tab) == 0
}

test "it keeps falling until that's switched off" {
  tab = open_tab("/")
  tab.set_frame_rate(4)
  tab.click("Keep falling")
  wait(10s)
  expect front_sky(tab) == 2
  tab.click("Keep falling")
  wait(10s)
  expect front_sky(tab) == 3
}

test "Stop leaves the card that falling has reached in front, and Play falls on from there" {
  tab = open_tab("/")
  tab.set_frame_rate(4)
  tab.click("Keep falling")
  wait(7s)
  tab.click("Stop")
  expect front_sky(tab) == 1 and tab.attribute(css(".camera"), "transform") is none
  expect tab.is_checked("Keep falling")
  tab.click("Play")
  wait(7s)
  expect front_sky(tab) == 2
}

test "with two holes, a click goes through the one that was clicked" {
  set_time_limit(120s)
  tab = open_tab("/")
  tab.set_frame_rate(4)
  tab.click("Also every 5th note")
  tab.click("Merge, changing 6 notes")
  tab.click(css("[data-pace='5'] > .greeting"))
  wait(5200ms)
  frame = tab.bounding_box(css(".postcards"))
  card = tab.bounding_box(css("[data-pace='5'] > .paper"))
  expect card.x.is_near(frame.x, 50.0) and card.width.is_near(frame.width, 60.0)
}

test "with two holes, falling takes each in turn" {
  tab = open_tab("/?tune=3x5-1535.major.600")
  tab.set_frame_rate(4)
  tab.click("Keep falling")

  // A tick takes 100 ms, and by the end of a dive that has been divided by its zoom.
  for zoom in [3.0, 5.0] {
    wait(2400ms)
    shortest = tones(:chimes).map(tone => tone.seconds).min() else 0.0
    expect shortest.is_near(0.1 / zoom, 0.001)
  }
}
