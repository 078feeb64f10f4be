import test_tabs { BrowserTab, open_tab }
import ./page_helpers { first_melody, melody }
import ./wording { ordinal }

with test_tabs

// What a composer can do without choosing a note.
type Detour = length(Length) | zoom(Zoom) | second_zoom(Zoom) | scale(Scale) | tempo | undo | redo
type Detours = List<Detour> where it.size <= 8

fn take_detour(tab: BrowserTab, detour: Detour) {
  match detour {
    :length(length) => tab.type("Length", "{length}")
    :zoom(zoom) => tab.click("Every {ordinal(zoom)} note")
    :second_zoom(zoom) => {
      click_if_enabled(tab, "Also every {ordinal(zoom)} note")
      tab.click(if tab.is_visible("Hear the result") { "Cancel" } else { "Off" })
    }
    :scale(chosen) => tab.type("Scale", chosen.title)
    :tempo => tab.type("Tempo", "400")
    :undo => click_if_enabled(tab, "Undo")
    :redo => click_if_enabled(tab, "Redo")
  }
}

fn click_if_enabled(tab: BrowserTab, button: Str) {
  if tab.is_enabled(button) { tab.click(button) }
}

test "after any detours, the first settings bring back the melody" (detours: Detours) {
  tab = open_tab("/")
  for detour in detours { take_detour(tab, detour) }
  tab.type("Length", "16")
  tab.click("Every 3rd note")
  tab.type("Scale", "Pentatonic")
  expect melody(tab) == first_melody
}

test "undoing a new tempo doesn't lose the melody behind a zoom with one family" {
  tab = open_tab("/")
  for detour in [Detour.zoom(2), :tempo, :undo, :zoom(3)] { take_detour(tab, detour) }
  expect melody(tab) == first_melody
}
