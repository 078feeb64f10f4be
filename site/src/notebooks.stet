// What the browser keeps from one visit to the next. Every tab writes in the same notebook, which
// has an entry for each melody, so saving one never costs another.
import json { Json }
import ./codes
import ./drafts { Draft }
import ./pieces

// A browser has only a few megabytes for a site, and all of the notebook is written at each change.
pub const max_entries = 1000

// A draft, as the codes of its piece and of your tune, and its pins.
pub data Entry { piece: Text, your_tune: Text, pins: List<Size> = [] }

// Notebooks that are already saved have the older name.
pub Entry is Json { your_tune as "original" }

pub fn Entry.new(draft: Draft) -> Entry {
  Entry { piece: draft.piece.encode(), your_tune: codes.encode(draft.your_tune), pins: draft.pins }
}

pub fn Entry.draft(self) -> Draft? {
  Draft.checked(try pieces.decode(@piece), try codes.decode(@your_tune), @pins)
}

// The pins count, or else opening one's own link and changing its tempo would lose them.
fn Entry.is_same_tune(self, other: Entry) -> Bool {
  @your_tune == other.your_tune and @pins == other.pins
}

// The entries are in the order in which they were last written.
pub type Notebook { pub readonly entries: List<Entry> }
pub Notebook is Json

pub fn Notebook.new(take first: Entry) -> Notebook { Notebook { entries: [first] } }

pub fn Notebook.write(edit self, entry: Entry) {
  claim @entries.last() == entry
  claim @entries.size <= max(old @entries.size, max_entries)

  // No other melody is lost, except for the oldest one in a full notebook.
  claim every index, earlier in old @entries {
    @entries.has(earlier)
      or earlier.your_tune == entry.your_tune and earlier.pins == entry.pins
      or index == 0 and old @entries.size >= max_entries
  }

  if @entries.find_where(earlier => earlier.is_same_tune(entry)) is some(index) {
    _ = @entries.remove(index)
  } else if @entries.size >= max_entries {
    _ = @entries.remove(0)
  }

  @entries.push(entry)
}

// Oldest first, so a visit opens the last and Undo goes back through the rest. A melody that was
// left at another length or zoom has two, and the first shows it as it was composed. An entry that
// can't be read has none.
pub fn Notebook.drafts(self) -> List<Draft> {
  claim every entry in @entries {
    if entry.draft() is some(saved) { result.has(saved) }
  }

  var found = List<Draft>()
  for entry in @entries {
    draft = entry.draft() else continue
    if draft.piece.tune != draft.your_tune { found.push(draft.restored()) }
    found.push(draft)
  }

  found
}

// An entry gives back the notes that were showing, those that a length or a zoom had hidden, and
// the pins.
pub proof fn reads_back(draft: Draft) {
  claim Entry(draft).draft() is some(back)
    and back.piece.tune.notes == draft.piece.tune.notes
    and back.shape() == draft.shape()
    and draft.is_played_like(back)
    and back.your_tune.notes == draft.your_tune.notes
    and back.your_tune.shape() == draft.your_tune.shape()
    and back.pins == draft.pins

  pieces.reads_back(draft.piece)
  codes.reads_back(draft.your_tune)
}
