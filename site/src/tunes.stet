// A melody that contains itself, and the ways to change one.
import ./families { Families, follows }
import ./notes { Note }
import ./shapes { Shape, Zoom, fits, survives, zoomed, zoomed_step }

// The page keeps its melody in a Tune, so no handler can leave it in a state that breaks this.
pub type Tune { pub readonly families: Families, pub readonly notes: List<Note> }
  claim fits(@notes, @families.shape)

// Every family takes the note that `sketch` has at its head. The sketch's other notes are ignored.
pub fn Tune.new(take families: Families, sketch: [Note]) -> Tune {
  require sketch.size == families.shape.length
  claim result.families == families
  claim every step in 0..sketch.size { result.notes[step] == sketch[families.heads[step]] }

  notes = families.heads.map(head => sketch[head])
  Tune { families, notes }
}

// Accepts notes from outside, but only if they already contain themselves.
pub fn Tune.checked(shape: Shape, notes: List<Note>) -> Tune? {
  claim (result is not none) == fits(notes, shape)
  claim if result is some(tune) { tune.notes == notes and tune.shape() == shape }

  if notes.size != shape.length { return none }
  tune = Tune(Families(shape), notes)
  if tune.notes == notes { tune } else { none }
}

pub fn Tune.shape(self) -> Shape { @families.shape }

// Whether both tunes have each of the steps, with the same note.
pub fn Tune.agrees_at(self, steps: [Size], other: Tune) -> Bool {
  steps.all(step => step < min(@notes.size, other.notes.size) and @notes[step] == other.notes[step])
}

// Whether each family of `before` that has one of the `marks` still has the same note.
pub spec fn Tune.keeps_marked_families(self, before: Tune, marks: [Size]) -> Bool {
  @families == before.families and every step in 0..@notes.size {
    if @families.has_mark(step, marks) { @notes[step] == before.notes[step] }
  }
}

// Gives `note` to a step and to all of its family, and changes nothing else.
pub fn Tune.with_note(self, step: Size, note: Note) -> Tune {
  require step < @notes.size
  claim result.families == @families
  claim every other in 0..@notes.size {
    result.notes[other]
      == if @families.heads[other] == @families.heads[step] { note } else { @notes[other] }
  }

  var sketch = copy @notes
  sketch[@families.heads[step]] = note
  Tune(@families, sketch)
}

// Gives a rest to each family that has none of the `marks`.
pub fn Tune.cleared(self, marks: [Size]) -> Tune {
  claim result.keeps_marked_families(self, marks)
  claim every step, note in result.notes { @families.has_mark(step, marks) or note == :rest }

  free = @families.free_of(marks)
  Tune(@families, List.filled_by(@notes.size, step => if free.has(step) {
    Note.rest
  } else {
    @notes[step]
  }))
}

// Carries the melody over to another shape. It's cut short or repeated to fill the new length, and
// then each family follows its head.
pub fn Tune.reshaped(self, shape: Shape) -> Tune {
  claim result.shape() == shape

  // Each family takes the note that its first step had.
  claim every first in 0..shape.length {
    every step in 0..shape.length {
      if result.families.is_first(first) and result.families.are_linked(first, step) {
        result.notes[step] == @notes[first % @notes.size]
      }
    }
  }

  // Nothing is lost if the melody already fits, as it does when a second zoom is taken away.
  claim if fits(@notes, shape) { result.notes == @notes }

  Tune(Families(shape), List.filled_by(shape.length, step => @notes[step % @notes.size]))
}

// Puts a rest after every step. Gives none if that would be too long, or wouldn't contain itself:
// an even zoom ties each gap to one of the old steps, which a rest in the gap would silence.
pub fn Tune.spread_out(self) -> Tune? {
  claim if result is some(spread) { @is_spread_in(spread) }
  claim if @notes.size > 32 { result is none }

  // It's refused only if there's no such tune at all.
  claim every other: Tune {
    if @is_spread_in(other) { result is not none }
  }

  Tune.checked(try @shape().doubled(), with_gaps(@notes))
}

fn with_gaps(melody: [Note]) -> List<Note> {
  List.filled_by(2 * melody.size, step => if step % 2 == 0 { melody[step / 2] } else { Note.rest })
}

// Whether `next` has the same zooms, and just these notes, in order and each followed by a rest.
pub spec fn Tune.is_spread_in(self, next: Tune) -> Bool {
  next.shape().zooms == @shape().zooms
    and next.notes.size == 2 * @notes.size
    and every step, note in @notes {
      next.notes[2 * step] == note and next.notes[2 * step + 1] == :rest
    }
}

// With odd zooms, any tune that has room can be spread out.
pub proof fn odd_zooms_spread(tune: Tune) {
  require tune.notes.size <= 32 and every zoom in tune.shape().zooms.all() { zoom % 2 == 1 }
  claim tune.spread_out() is not none

  gaps_survive(tune.notes, tune.shape().zooms.first)

  // The same goes for a second zoom.
  gaps_survive(tune.notes, tune.shape().zooms.second else tune.shape().zooms.first)
}

proof fn gaps_survive(melody: [Note], zoom: Zoom) {
  require 0 < melody.size <= 32 and zoom % 2 == 1 and survives(melody, zoom)
  claim survives(with_gaps(melody), zoom)

  // A gap is matched with another rest, and an old step with the note that it matched before.
  prove every step in 0..2 * melody.size {
    with_gaps(melody)[zoomed_step(step, zoom, 2 * melody.size)] == with_gaps(melody)[step]
  } by {
    zooms_in_doubled_loop(step, zoom, melody.size)
  }
}

// An odd zoom reads a gap for a gap, and reads the old steps just as it did before.
proof fn zooms_in_doubled_loop(step: Size, zoom: Zoom, half: Size) {
  require 0 < half <= 32 and step < 2 * half and zoom % 2 == 1

  spec source = zoomed_step(step, zoom, 2 * half)
  claim source % 2 == step % 2
  claim if step % 2 == 0 { source == 2 * zoomed_step(step / 2, zoom, half) }
}

// With odd zooms, writing in a gap never changes a note that was spread out.
pub proof fn gaps_are_free(spread: Tune, gap: Size, note: Note) {
  require spread.notes.size % 2 == 0 and every zoom in spread.shape().zooms.all() { zoom % 2 == 1 }
  require gap < spread.notes.size and gap % 2 == 1
  claim every step, before in spread.notes {
    if step % 2 == 0 { spread.with_note(gap, note).notes[step] == before }
  }

  // A melody that tells the gaps from the old steps fits the shape, so no family has both.
  spec size = spread.notes.size
  spec striped = List.filled_by(size, step => if step % 2 == 0 { Note.pitch(0) } else { Note.rest })
  prove every zoom in spread.shape().zooms.all() {
    every step in 0..size { striped[zoomed_step(step, zoom, size)] == striped[step] }
  } by {
    zooms_in_doubled_loop(step, zoom, size / 2)
  }

  prove follows(striped, spread.families.heads)
}

// Taking every chosen step, wrapping around the loop, reproduces the melody exactly.
pub proof fn contains_itself(tune: Tune) {
  claim every zoom in tune.shape().zooms.all() { zoomed(tune.notes, zoom) == tune.notes }
}

// Linked steps are forced to match: any melody at all that gave them different notes would be
// changed by one of the zooms.
pub proof fn links_are_forced(families: Families, melody: List<Note>, a: Size, b: Size) {
  require melody.size == families.shape.length and a < melody.size and b < melody.size
  require families.are_linked(a, b) and melody[a] != melody[b]
  claim any zoom in families.shape.zooms.all() { zoomed(melody, zoom) != melody }
}

// Steps that aren't linked are free: one can be given any note while the other stays as it is.
pub proof fn others_are_free(tune: Tune, a: Size, b: Size, note: Note) {
  require a < tune.notes.size and b < tune.notes.size and not tune.families.are_linked(a, b)

  spec edited = tune.with_note(a, note)
  claim edited.notes[a] == note and edited.notes[b] == tune.notes[b]
}

// If a melody is carried over to two shapes, and each outcome fits the other's, they're the same.
pub proof fn reshapes_alike(tune: Tune, one: Shape, other: Shape) {
  spec left = tune.reshaped(one)
  spec right = tune.reshaped(other)
  spec both_fit = fits(left.notes, other) and fits(right.notes, one)
  claim if both_fit { left.notes == right.notes }

  if both_fit { agree_before(left, right, one.length) }
}

// A step either heads its family in both tunes, or has the same earlier step's note in both.
proof fn agree_before(one: Tune, other: Tune, end: Size) {
  require follows(one.notes, other.families.heads) and follows(other.notes, one.families.heads)
  require end <= one.notes.size
  require every step in 0..one.notes.size {
    if one.families.is_first(step) and other.families.is_first(step) {
      one.notes[step] == other.notes[step]
    }
  }

  claim every step in 0..end { one.notes[step] == other.notes[step] }

  if end > 0 { agree_before(one, other, end - 1) }
}
