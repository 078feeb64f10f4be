// Whole sessions on the page, which are slow to draw and so are kept apart from any one module.
import test_tabs { BrowserTab, css, open_tab }
import ./page_helpers { first_melody, grid_notes, line, melody }
import ./scales { Scale }
import ./shapes { Length, Zoom }
import ./wording { ordinal }

with test_tabs

// What a composer can do without choosing a note.
type Detour =
  | length(Length)
  | zoom(Zoom)
  | second_zoom(Zoom?)
  | scale(Scale)
  | tempo
  | back
  | undo
  | redo

type Detours = List<Detour> where it.size <= 8

fn take_detour(tab: BrowserTab, detour: Detour) {
  match detour {
    :length(length) => tab.type("Length", "{length}")
    :zoom(zoom) => try_zoom(tab, "Every {ordinal(zoom)} note")
    :second_zoom(some(zoom)) => try_zoom(tab, "Also every {ordinal(zoom)} note")
    :second_zoom(none) => tab.click("Off")
    :scale(chosen) => tab.type("Scale", chosen.title)
    :tempo => tab.type("Tempo", "400")
    :back => if tab.count(css("#regrouped button")) > 0 { tab.click("Back to my tune") }
    :undo => click_if_enabled(tab, "Undo")
    :redo => click_if_enabled(tab, "Redo")
  }
}

fn try_zoom(tab: BrowserTab, button: Str) {
  click_if_enabled(tab, button)
  if tab.count(css("dialog.review")) == 0 { return }

  // A review warns of replacing the tune exactly when it's regrouped, with the line's own numbers.
  expect numbers_in(tab.texts(css("dialog p", showing: "will replace")).join(" "))
    == numbers_in(line(tab))
  tab.click("Cancel")
}

fn numbers_in(sentences: Str) -> List<Int> {
  sentences.words().list().filter_map(word => word.to_int())
}

fn click_if_enabled(tab: BrowserTab, button: Str) {
  if tab.is_enabled(button) { tab.click(button) }
}

const first_rows = [1, 3, 4, 3, 6, 5, 4, 5, 8, 3, 0, 3, 6, 5, 0, 5]

// How many of the first melody's own cells match the selector.
fn count_own_cells(tab: BrowserTab, selector: Str) -> Int {
  cells = List.filled_by(16, step => "#step-{step} .note-{first_rows[step]}{selector}")
  tab.count(css(cells.join(", ")))
}

test "detours hide no note unseen, and the first settings bring them all back" (detours: Detours) {
  tab = open_tab("/")
  for detour in detours + [Detour.length(16)] {
    take_detour(tab, detour)
    hidden = if tab.value("Length") == "16" { 16 - count_own_cells(tab, ".written") } else { 0 }
    expect count_own_cells(tab, ".outlined:not(.written)") == hidden
    expect tab.count(css(".outlined")) == hidden
  }

  tab.click("Off")
  tab.click("Every 3rd note")
  tab.type("Scale", "Pentatonic")
  expect melody(tab) == first_melody
}

test "a review at a shorter length gives the line's numbers" {
  tab = open_tab("/")
  for detour in [Detour.length(6), :second_zoom(2)] { take_detour(tab, detour) }
  expect numbers_in(line(tab)) == [16] and tab.attribute("Off", "aria-pressed") == "true"
}

test "undoing a new tempo doesn't lose the melody behind a zoom with one family" {
  tab = open_tab("/")
  for detour in [Detour.zoom(2), :tempo, :undo, :zoom(3)] { take_detour(tab, detour) }
  expect melody(tab) == first_melody
}

test "a second zoom that Undo put back hides notes only until it's dropped again" {
  tab = open_tab("/")
  for detour in [Detour.length(5), :second_zoom(2), :second_zoom(none), :undo, :length(16)] {
    take_detour(tab, detour)
  }

  expect melody(tab) == "C ".repeat(16).trim()
  tab.click("Off")
  expect melody(tab) == first_melody
}

type Act = compose | spread | clear | open_sample | follow_link | reload | detour(Detour)
type Acts = List<(Bool, Act)> where it.size <= 6

// Each step's row of the grid, or none for a rest. Unlike its name, that's the same in any scale.
fn rows(tab: BrowserTab) -> List<Size?> {
  names = tab.texts(css(".margin span"))
  grid_notes(tab).map(name => names.find(name))
}

// The melody that's showing, and each one that Undo leads back to.
fn melodies_behind(tab: BrowserTab) -> List<List<Size?>> {
  var found: List<List<Size?>> = [rows(tab)]
  while tab.is_enabled("Undo") {
    tab.click("Undo")
    found.push(rows(tab))
  }

  found
}

test "whatever two tabs do, the next visit can get back all that was composed" (acts: Acts) {
  set_time_limit(120s)
  (left, right) = (open_tab("/"), open_tab("/"))
  var composed = List<List<Size?>>()
  for (is_left, act) in acts {
    tab = if is_left { left } else { right }
    match act {
      :compose => {
        tab.click("Surprise me")
        composed.push(rows(tab))
      }
      :spread => {
        before = rows(tab)
        tab.click("Spread out")
        if rows(tab) != before { composed.push(rows(tab)) }
      }
      :clear => tab.click("Clear")
      :open_sample => {
        tab.click("Album")
        tab.click("Moss garden 15 steps, every 2nd note")
      }
      :follow_link => tab.visit("/?tune=3-1232.major.280")
      :reload => tab.reload()
      :detour(detour) => take_detour(tab, detour)
    }
  }

  found = melodies_behind(open_tab("/"))
  for wanted in composed { expect found.has(wanted) }
}
