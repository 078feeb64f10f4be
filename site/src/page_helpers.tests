import test_tabs { BrowserTab, css }

pub const first_melody = "C E G E C′ A G A E′ E – E C′ A – A"
pub const alberti_link = "/?tune=3x5-15351535.major.360"

// The notes that the grid shows, from left to right.
pub fn melody(tab: BrowserTab) -> Text { tab.texts(css(".cell.written")).join(" ") }

// Clicks a cell of the grid. Rows are counted up from 0, which is the rest.
pub fn click_cell(tab: BrowserTab, step: Int, row: Int) {
  tab.click(css("#step-{step} .note-{row}"))
}

// A zoom of 3 brings this piece more conflicts than a small window can show at once.
pub const many_conflicts_link = "/?tune=9-1234567812234576783312387454426718585537.major.280"
