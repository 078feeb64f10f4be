// Makes up tunes. It can only edit a Tune, so whatever it comes up with contains itself.
import random
import ./notes { Note, all_notes }
import ./tunes { Tune }

// More tries would smooth every tune into much the same one.
const tries_per_family = 12

// Starts from random notes, and keeps each random edit that makes them easier to sing.
pub fn invent(current: Tune, seed: u32) -> Tune {
  claim result.shape() == current.shape() and result.notes != current.notes

  families = current.families
  var dice = random.new(seed)
  var sketch = families.heads.map(_ => all_notes[dice.below(all_notes.size)])

  // The search starts away from the current tune, and never steps onto it.
  if sketch[0] == current.notes[0] {
    sketch[0] = if sketch[0] == :pitch(0) { :pitch(1) } else { :pitch(0) }
  }

  heads = families.all()
  var tune = Tune(families, sketch)
  for _ in 0..heads.size * tries_per_family {
    edited = tune.with_note(heads[dice.below(heads.size)], all_notes[dice.below(all_notes.size)])
    if edited.notes == current.notes { continue }
    if appeal(edited.notes) >= appeal(tune.notes) { tune = edited }
  }

  tune
}

// Favors a variety of notes, small moves between them, and a start on the key note.
fn appeal(melody: [Note]) -> Int {
  var points = Set.of(melody).size * melody.size / 3
  if melody[0] == :pitch(0) { points += melody.size / 2 }
  for step, note in melody {
    points -= awkwardness(note, melody[(step + 1) % melody.size])
  }

  points
}

fn awkwardness(note: Note, next: Note) -> Int {
  match (note, next) {
    (:pitch(from), :pitch(to)) => if from == to { 3 } else { (Int(from) - to).abs() }
    (:rest, :rest) => 8
    else => 3
  }
}
