// Makes up tunes. It can only edit a Tune, so whatever it comes up with contains itself.
import random
import ./notes { Note, all_notes }
import ./tunes { Tune }

// More tries would smooth every tune into much the same one.
const tries_per_family = 12

// Starts from random notes, and keeps each random edit that makes them easier to sing. A family
// that has one of the `marks` is left as it is.
pub fn invent(current: Tune, marks: [Size], seed: u32) -> Tune {
  require not current.families.free_of(marks).is_empty()
  claim result.shape() == current.shape() and result.notes != current.notes
  claim result.keeps_marked_families(current, marks)

  families = current.families
  heads = families.free_of(marks)
  var dice = random.new(seed)
  var sketch = copy current.notes
  for head in heads {
    invariant every step, note in sketch { heads.has(step) or note == current.notes[step] }

    sketch[head] = all_notes[dice.below(all_notes.size)]
  }

  // The search starts away from the current tune, and never steps onto it.
  first = heads[0]
  if sketch[first] == current.notes[first] {
    sketch[first] = if sketch[first] == :pitch(0) { :pitch(1) } else { :pitch(0) }
  }

  var tune = Tune(families, sketch)
  for _ in 0..heads.size * tries_per_family {
    invariant tune.keeps_marked_families(current, marks)

    edited = tune.with_note(heads[dice.below(heads.size)], all_notes[dice.below(all_notes.size)])
    if edited.notes == current.notes { continue }
    if appeal(edited.notes) >= appeal(tune.notes) { tune = edited }
  }

  tune
}

// Favors a variety of notes, small moves between them, and a start on the key note.
fn appeal(melody: [Note]) -> Int {
  var points = Set.of(melody).size * melody.size / 3
  if melody[0] == :pitch(0) { points += melody.size / 2 }
  for step, note in melody {
    points -= awkwardness(note, melody[(step + 1) % melody.size])
  }

  points
}

fn awkwardness(note: Note, next: Note) -> Int {
  match (note, next) {
    (:pitch(from), :pitch(to)) => if from == to { 3 } else { (Int(from) - to).abs() }
    (:rest, :rest) => 8
    else => 3
  }
}
