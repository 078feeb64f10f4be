import test_tabs { BoundingBox, BrowserTab, css }

pub const first_melody = "C E G E C′ A G A E′ E – E C′ A – A"
pub const alberti_link = "/?tune=3x5-15351535.major.360"

// The notes that the grid shows, from left to right.
pub fn grid_notes(tab: BrowserTab) -> List<Text> { tab.texts(css(".cell.written")) }

pub fn melody(tab: BrowserTab) -> Text { grid_notes(tab).join(" ") }

pub fn steps_changed_from(before: [Text], tab: BrowserTab) -> List<Int> {
  after = grid_notes(tab)
  expect after.size == before.size
  List.filled_by(after.size, step => Int(step)).filter(step => before[step] != after[step])
}

// Each outline in the grid, as its step and its note.
pub fn outlines(tab: BrowserTab) -> Text {
  steps = tab.texts(css(".step:has(.outlined) .step-number"))
  names = tab.texts(css(".cell.outlined"))
  List.filled_by(names.size, index => steps[index] + names[index]).join(" ")
}

// What the line above the grid says.
pub fn line(tab: BrowserTab) -> Text { tab.texts(css("#regrouped [role=status]")).join("") }

pub fn zooms(tab: BrowserTab) -> List<Text> { tab.texts(css(".choices [aria-pressed=true]")) }

// Takes the first melody past a length at which the 5th has no conflicts.
pub fn hide_six_notes(tab: BrowserTab) {
  tab.type("Length", "9")
  tab.click("Also every 5th note")
  tab.type("Length", "16")
}

// Clicks a cell of the grid. Rows are counted up from 0, which is the rest.
pub fn click_cell(tab: BrowserTab, step: Int, row: Int) {
  tab.click(css("#step-{step} .note-{row}"))
}

// A zoom of 3 brings this piece more conflicts than a small window can show at once.
pub const many_conflicts_link = "/?tune=9-1234567812234576783312387454426718585537.major.280"

pub fn look_for(tab: BrowserTab, phrase: Str) {
  tab.click("Start from a phrase")
  tab.type("Your phrase", phrase)
}

pub fn use_offer(tab: BrowserTab, offer: Str) {
  tab.click(offer)
  tab.click("Use it")
}

pub const pinned_melody = "– D C D E G C G – D – D E G – G"

// Gives the pinned melody, whose phrase is at steps 2 to 5.
pub fn pin_four_notes(tab: BrowserTab) {
  look_for(tab, "C D E G")
  use_offer(tab, "16 steps, from step 2, 3 families free")
}

// The steps that the grid marks as pinned.
pub fn marks(tab: BrowserTab) -> Text { tab.texts(css(".marked:has(.pin) .step-number")).join(" ") }

// Every match of each part, measured from the top of the page, since a step may scroll it.
pub fn places(tab: BrowserTab, parts: [Text]) -> List<BoundingBox> {
  top = tab.bounding_box(css("main")).y
  parts.flat_map(part => tab.bounding_boxes(part)).map(box => BoundingBox { ..box, y: box.y - top })
}

pub fn tops(boxes: [BoundingBox]) -> List<F64> { boxes.map(box => box.y) }

// These spell out what browsers have already saved, so they don't use the page's own types. With no
// pins, an entry is as it was written before there were any.
pub fn entry_json(piece: Str, your_tune: Str, pins: [Int] = []) -> Text {
  codes = `"piece":"` + piece + `","original":"` + your_tune + `"`
  if pins.is_empty() { return "\{{codes}\}" }
  "\{{codes},\"pins\":[{pins.map(pin => "{pin}").join(",")}]\}"
}

pub fn notebook_json(entries: [Text]) -> Text { `{"entries":[` + entries.join(",") + "]\}" }

expect notebook_json([entry_json("a", "b"), entry_json("c", "d", pins: [2, 3])])
  == `{"entries":[{"piece":"a","original":"b"},{"piece":"c","original":"d","pins":[2,3]}]}`

// Visits the page in a browser whose notebook has just this entry.
pub fn open_saved(tab: BrowserTab, entry: Text) {
  tab.store(:local, "notebook", notebook_json([entry]))
  tab.visit("/")
}
