const short = Entry { piece: "3-1232.major.280", your_tune: "3-1232" }
const flattened = Entry { piece: "2-11111111.minor.100", your_tune: "3-12324535" }

fn pieces_in(notebook: Notebook) -> List<Text> {
  notebook.drafts().map(draft => draft.piece.encode())
}

test "a melody that's hidden by a zoom comes before the piece that hides it" {
  expect pieces_in(Notebook(flattened)) == ["3-12324535.minor.100", "2-11111111.minor.100"]
}

test "new settings replace a melody's entry, and bring it to the end" {
  var notebook = Notebook(flattened)
  notebook.write(short)
  notebook.write(Entry { ..flattened, piece: "3-12324535.hijaz.600" })
  expect pieces_in(notebook) == ["3-1232.major.280", "3-12324535.hijaz.600"]
}

test "an entry that can't be read is passed over, but kept" {
  strange = Entry { ..flattened, piece: each("2-11111111.lydian.100", "2-22222222.minor.100", "") }
  var notebook = Notebook(strange)
  notebook.write(short)
  expect notebook.entries == [strange, short] and pieces_in(notebook) == [short.piece]
}

test "a full notebook gives up its oldest entry, and only for a new melody" {
  entries = List.filled_by(1001, number => Entry { piece: "", your_tune: "{number}" })
  var notebook = Notebook(entries[0])
  for entry in entries { notebook.write(entry) }
  notebook.write(entries[1000])
  expect notebook.entries == entries[1..]
}

test "the same notes with other pins have an entry of their own" {
  pinned = Entry { ..flattened, pins: [2, 7] }
  var notebook = Notebook(pinned)
  for entry in [flattened, pinned] { notebook.write(entry) }
  expect notebook.entries == [flattened, pinned]
  expect notebook.drafts().map(draft => draft.pins.size) == [0, 0, 2, 2]
}

expect Entry { ..short, pins: [4] }.draft() is none

expect json.encode(short) == `{"piece":"3-1232.major.280","original":"3-1232","pins":[]}`
