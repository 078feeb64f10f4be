// A second zoom joins families that may hold different notes. A Merge is the proposed outcome,
// which the composer can inspect and adjust while what's showing stays as it was.
import ./families { Families }
import ./notes { Note }
import ./shapes { Shape, fits }
import ./tunes { Tune }

pub type Merge { pub readonly before: Tune, pub readonly after: Tune }
  claim @before.notes.size == @after.notes.size
  // A merge invents nothing: each family ends up with a note that one of its steps already had.
  claim every step in 0..@after.notes.size {
    any donor in 0..@after.notes.size {
      @after.families.heads[donor] == @after.families.heads[step]
        and @before.notes[donor] == @after.notes[step]
    }
  }

// One of the notes that a joined family could keep, and the steps that have it now.
pub data Candidate { note: Note, steps: List<Size> }

// To begin with, each family keeps the note of its lowest marked step, or else of its first step.
pub fn Merge.new(take tune: Tune, shape: Shape, marks: [Size] = []) -> Merge {
  require shape.length == tune.notes.size
  claim result.before == tune and result.after.shape() == shape
  claim every step in 0..tune.notes.size {
    if result.after.families.leads(step, marks) { result.after.notes[step] == tune.notes[step] }
  }

  families = Families(shape)
  sketch = families.steps().map(step => tune.notes[families.leader(step, marks)])
  Merge { after: Tune(families, sketch), before: tune }
}

// The heads of the joined families whose steps disagree.
pub fn Merge.conflicts(self) -> List<Size> {
  // Every disagreement is listed.
  claim every a in 0..@before.notes.size {
    every b in 0..@before.notes.size {
      if @after.families.are_linked(a, b) and @before.notes[a] != @before.notes[b] {
        result.has(@after.families.heads[a])
      }
    }
  }

  // Nothing else is.
  claim every head in result {
    any step in 0..@before.notes.size {
      @after.families.heads[step] == head and @before.notes[step] != @before.notes[head]
    }
  }

  // No note is overwritten without the composer having been shown it.
  claim every step in 0..@before.notes.size {
    @after.notes[step] == @before.notes[step] or result.has(@after.families.heads[step])
  }

  // No conflict is counted twice.
  claim every head in result { result.count_of(head) == 1 }

  var found = List<Size>()
  for step, head in @after.families.heads {
    if @before.notes[step] != @before.notes[head] and not found.has(head) { found.push(head) }
  }

  found.sorted()
}

// The different notes in a joined family, in the order in which they're first played.
pub fn Merge.candidates(self, head: Size) -> List<Candidate> {
  require head < @before.notes.size

  // No note is merged away without being offered: each step of the family is listed under its note.
  claim every step in 0..@before.notes.size {
    if @after.families.are_linked(head, step) {
      any offered in result {
        offered.note == @before.notes[step] and offered.steps.has(step)
      }
    }
  }

  // Nothing else is offered, and no note is offered twice.
  claim every offered in result { @all_have(head, offered.steps, offered.note) }
  claim every later in 0..result.size {
    every earlier in 0..later { result[earlier].note != result[later].note }
  }

  var steps_by_note = Map<Note, List<Size>>()
  for step, note in @before.notes {
    invariant every done in 0..step {
      if @after.families.are_linked(head, done) {
        steps_by_note.get(@before.notes[done]) is some(steps) and steps.has(done)
      }
    }

    invariant every seen, steps in steps_by_note { @all_have(head, steps, seen) }

    if @after.families.are_linked(head, step) { steps_by_note.get_or_insert(note, []).push(step) }
  }

  steps_by_note.map((note, steps) => Candidate { note, steps })
}

// Whether `steps` are one or more of the relatives of `head`, which all have `note` now.
pub spec fn Merge.all_have(self, head: Size, steps: [Size], note: Note) -> Bool {
  head < @before.notes.size and steps.size > 0 and every step in steps {
    step < @before.notes.size
      and @after.families.are_linked(head, step)
      and @before.notes[step] == note
  }
}

// Settles a conflict in favor of the note that `step` had, and leaves the other families alone.
pub fn Merge.keeping(self, step: Size) -> Merge {
  require step < @before.notes.size
  claim result.before == @before and result.after == @after.with_note(step, @before.notes[step])

  Merge { before: @before, after: @after.with_note(step, @before.notes[step]) }
}

pub fn Merge.changes(self, step: Size) -> Bool { @before.notes[step] != @after.notes[step] }

pub fn Merge.change_count(self) -> Size {
  claim result
    == range_list(0, @before.notes.size).count(step => @after.notes[step] != @before.notes[step])

  @after.families.steps().count(step => @changes(step))
}

// A melody that already survives the new zooms needs no review.
pub proof fn fitting_has_no_conflicts(merge: Merge) {
  claim if fits(merge.before.notes, merge.after.shape()) { merge.conflicts().is_empty() }
}
