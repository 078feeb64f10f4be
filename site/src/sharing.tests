import test_tabs { css, open_blank_tab, open_tab }
import ./page_helpers {
  alberti_link, click_cell, entry_json, first_melody, line, marks, melody, notebook_json,
  open_saved, pinned_melody,
}

with test_tabs

test "the piece is still there after a reload, and so is an Undo" {
  tab = open_tab("/")
  tab.type("Length", "8")
  tab.type("Scale", "Minor")
  tab.type("Tempo", "120")
  tab.click("Clear")
  tab.click("Undo")
  tab.reload()
  expect melody(tab) == "C E♭ F E♭ A♭ G F G" and tab.value("Tempo") == "120"
}

test "a copied link opens the same piece in another browser" {
  tab = open_tab("/")
  tab.click("Surprise me")
  tab.type("Scale", "Dorian")
  tab.click("Copy a link")
  link = tab.copied() else panic("nothing was copied")
  (_, some(address)) = link.cut_text("://") else panic("the link doesn't name a site")
  (_, some(path)) = address.cut('/') else panic("the link has no path")
  expect path.starts_with("?tune=")
  friend = open_tab("/{path}", browser: "friend")
  expect melody(friend) == melody(tab) and friend.value("Scale") == tab.value("Scale")
}

test "looking at a link doesn't replace one's own piece" {
  tab = open_tab("/")
  tab.type("Length", "4")
  tab.visit(alberti_link)
  expect melody(tab) == "C G E G C G E G"
  if each(true, false) { tab.visit("/") } else { tab.click("Undo") }
  expect melody(tab) == "C E G E"
}

const alberti_melody = "C G E G C G E G"

test "comparing a link with one's own piece by Undo and Redo doesn't save it" {
  tab = open_tab("/")
  click_cell(tab, 0, 2)
  tab.visit(alberti_link)
  for button in ["Undo", "Redo"] { tab.click(button) }
  tab.reload()
  expect melody(tab) == alberti_melody
  tab.visit("/")
  expect melody(tab) == "D E G E C′ A G A E′ E – E C′ A – A"
  tab.click("Undo")
  expect melody(tab) == first_melody and tab.is_disabled("Undo")
}

// What can be done with a link without changing a piece, and what another tab can do meanwhile.
type Glance = compare | reload | review | compose_elsewhere

const short_link = "/?tune=3-1232.major.280"

test "only looking at a link never changes what's saved" {
  tab = open_blank_tab()
  var entries: List<Text> = [entry_json("3-0000.major.280", "3-0000")]
  tab.store(:local, "notebook", notebook_json(entries))
  tab.visit(short_link)
  var is_comparing = false
  for _ in 0..3 {
    match Glance.all[each(0..Glance.all.size)] {
      :compare => {
        tab.click(if is_comparing { "Redo" } else { "Undo" })
        is_comparing = not is_comparing
      }
      :reload => if not is_comparing { tab.reload() }
      :review => if not is_comparing {
        for button in ["Also every 2nd note", "Cancel"] { tab.click(button) }
      }
      :compose_elsewhere => {
        entries.push(entry_json("3-8000.major.280", "3-8000"))
        tab.store(:local, "notebook", notebook_json(entries))
      }
    }

    expect tab.stored(:local, "notebook") == notebook_json(entries)

    // The address is what a reload opens.
    expect (melody(tab) == "C D E D") == not is_comparing
    expect tab.address() == if is_comparing { "/" } else { short_link }
  }
}

test "Undo and Redo are saved among one's own pieces, behind a link or in its place" {
  tab = open_tab("/")
  tab.type("Length", "4")
  tab.visit(alberti_link)
  for _ in 0..2 { tab.click("Undo") }
  expect melody(open_tab("/")) == first_melody
  if each(false, true) {
    for _ in 0..2 { tab.click("Redo") }
    expect melody(tab) == alberti_melody
  } else {
    tab.type("Length", "4")
    for button in ["Undo", "Redo"] { tab.click(button) }
    expect tab.address() == "/"
  }

  expect melody(open_tab("/")) == "C E G E"
}

test "once a link's piece has been changed, Undo and Redo are saved" {
  tab = open_tab(alberti_link)
  click_cell(tab, 4, 0)
  tab.click("Undo")
  if each(false, true) {
    for button in ["Undo", "Redo"] { tab.click(button) }
  }

  expect melody(open_tab("/")) == alberti_melody and tab.address() == "/"
}

test "a change to a link's piece survives a reload" {
  tab = open_tab(alberti_link)
  click_cell(tab, 4, 0)
  tab.reload()
  expect melody(tab) == "C G E G – G E G" and tab.address() == "/"
}

test "a damaged link is explained, and isn't opened" {
  code = each("3-1234.major.280", "3-1232.blues.280", "3-1232.major.0", "3-1232", "")
  tab = open_tab("/?tune={code}")
  expect tab.is_visible("That link doesn't hold a tune that contains itself.")
  expect melody(tab) == first_melody
}

test "two zooms survive a reload, and a merge that's still under review isn't saved" {
  tab = open_tab("/")
  tab.click("Also every 9th note")
  tab.click("Also every 5th note")
  expect tab.is_visible("2 conflicts to settle")
  tab.reload()
  expect melody(tab) == first_melody
  expect tab.attribute("Also every 9th note", "aria-pressed") == "true"
}

test "of two tabs, the one that was changed last is kept" {
  first = open_tab("/")
  second = open_tab("/")
  first.type("Length", "4")
  second.click("Clear")
  expect melody(first) == "C E G E"
  click_cell(first, 0, 2)
  second.reload()
  expect melody(second) == "D E G E"
}

test "a Redo is saved too" {
  tab = open_tab("/")
  tab.type("Length", "4")
  tab.click("Undo")
  tab.click("Redo")
  tab.reload()
  expect melody(tab) == "C E G E"
}

test "a reload partway through a slide doesn't lose the melody" {
  tab = open_tab("/")
  tab.type("Length", "9")
  tab.reload()
  tab.type("Length", "16")
  expect melody(tab) == first_melody
}

test "a tab that was left open doesn't wipe out what has been composed in another" {
  forgotten = open_tab("/")
  other = open_tab("/")
  other.click("Surprise me")
  composed = melody(other)
  other.close()
  forgotten.type("Tempo", "300")
  forgotten.reload()
  forgotten.press("ctrl+z")
  expect melody(forgotten) == composed
}

test "slowing down a friend's piece doesn't wipe out one's own" {
  tab = open_tab("/")
  tab.click("Surprise me")
  composed = melody(tab)
  tab.visit(alberti_link)
  tab.type("Tempo", "300")
  tab.reload()
  tab.press("ctrl+z")
  expect melody(tab) == composed and tab.value("Tempo") == "280"
}

test "a piece that an earlier version saved is opened, and outlasts a change" {
  tab = open_blank_tab()
  tab.store(:local, "piece", `"3-1232.minor.120"`)
  tab.visit("/")
  expect melody(tab) == "C D E♭ D" and tab.is_disabled("Undo")
  tab.click("Clear")
  tab.reload()
  tab.click("Undo")
  expect melody(tab) == "C D E♭ D" and tab.value("Tempo") == "120" and tab.is_disabled("Undo")
}

test "saved text that can't be read isn't written over" {
  (key, text) = each(
    ("piece", `"3-1232.lydian.120"`),
    ("notebook", notebook_json([entry_json("3-1232.lydian.120", "3-1232")])),
    ("notebook", `{"entries":[{"piece":"3-1232.lydian.120",`),
  )
  tab = open_blank_tab()
  tab.store(:local, key, text)
  tab.visit("/")
  expect melody(tab) == first_melody
  tab.click("Clear")
  kept = tab.stored_keys(:local).filter_map(name => tab.stored(:local, name))
  expect kept.any(saved => saved.contains("3-1232.lydian.120"))
}

test "a damaged link is no step for Undo, and leaves the address at the first change" {
  tab = open_tab("/?tune=3-1234.major.280")
  expect tab.is_visible("That link doesn't hold a tune that contains itself.")
  expect melody(tab) == first_melody and tab.is_disabled("Undo")
  click_cell(tab, 0, 2)
  expect tab.address() == "/"
  tab.reload()
  expect melody(tab) == "D E G E C′ A G A E′ E – E C′ A – A" and tab.count(css(".toast")) == 0
}

test "a save with a broken phrase opens as it was left, and Undo gives the phrase back" {
  tab = open_blank_tab()
  open_saved(tab, entry_json("3-0212141212.pentatonic.280", "3-0212341402023404", pins: [
    2, 3, 4, 5,
  ]))
  expect melody(tab) == "– D C D C G C D C D" and marks(tab) == ""
  expect line(tab).ends_with("Your phrase is broken here.")
  tab.click("Undo")
  expect melody(tab) == pinned_melody and marks(tab) == "2 3 4 5" and tab.is_disabled("Undo")
}
