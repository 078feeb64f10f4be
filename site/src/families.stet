// Works out which steps of a loop have to share a note.
import ./notes { Note }
import ./shapes { Shape, Zoom, fits, survives, zoomed_step }

// A family is known by its earliest step, which is its head. `heads` has each step's head.
pub type Families { pub readonly shape: Shape, pub readonly heads: List<Size> }
  claim are_heads(@heads)
  // Enough steps are linked: each is in the same family as the step that a zoom reads for it.
  claim fits(@heads, @shape)
  // No more are linked than that: no melody that fits the shape can tell two relatives apart.
  claim every melody: List<Note> {
    if fits(melody, @shape) { follows(melody, @heads) }
  }

pub spec fn are_heads(heads: [Size]) -> Bool {
  every step in 0..heads.size { heads[step] <= step and heads[heads[step]] == heads[step] }
}

// Whether each step has the same note as the head of its family.
pub spec fn follows(melody: [Note], heads: [Size]) -> Bool {
  melody.size == heads.size
    and every step in 0..heads.size { heads[step] <= step and melody[heads[step]] == melody[step] }
}

pub fn Families.new(shape: Shape) -> Families {
  claim result.shape == shape

  var heads: List<Size> = List.filled_by(shape.length, step => step)
  heads = linked(heads, shape.zooms.first)
  if shape.zooms.second is some(second) { heads = linked(heads, second) }
  Families { shape, heads }
}

// Joins each step's family to that of the step which the zoom reads for it. Following cycles
// wouldn't do, since a zoom that shares a factor with the length never comes back to some steps.
fn linked(heads: [Size], zoom: Zoom) -> List<Size> {
  proved require are_heads(heads)
  claim result.size == heads.size and are_heads(result)
  claim survives(result, zoom) and keeps_links(heads, result)
  claim every melody: List<Note> {
    if follows(melody, heads) and survives(melody, zoom) { follows(melody, result) }
  }

  var merged: List<Size> = heads
  for step in 0..heads.size {
    invariant every done in 0..step { merged[zoomed_step(done, zoom, heads.size)] == merged[done] }

    // Each join is one that the zoom demands, so no melody that survives the zoom is ruled out.
    invariant every melody: List<Note> {
      if follows(melody, heads) and survives(melody, zoom) { follows(melody, merged) }
    }

    merged = joined(merged, step, zoomed_step(step, zoom, heads.size))
  }

  merged
}

// Makes one family out of those of steps `a` and `b`.
fn joined(heads: [Size], a: Size, b: Size) -> List<Size> {
  proved require are_heads(heads) and a < heads.size and b < heads.size
  claim result.size == heads.size and are_heads(result)
  claim result[a] == result[b] and keeps_links(heads, result)
  claim every melody: List<Note> {
    if follows(melody, heads) and melody[a] == melody[b] { follows(melody, result) }
  }

  earlier = min(heads[a], heads[b])
  later = max(heads[a], heads[b])
  heads.map(head => if head == later { earlier } else { head })
}

spec fn keeps_links(before: [Size], after: [Size]) -> Bool {
  before.size == after.size and every a in 0..before.size {
    every b in 0..before.size {
      if before[a] == before[b] { after[a] == after[b] }
    }
  }
}

pub fn Families.are_linked(self, a: Size, b: Size) -> Bool { @heads[a] == @heads[b] }

// Whether no earlier step is in this one's family.
pub spec fn Families.is_first(self, step: Int) -> Bool {
  0 <= step < @heads.size and every earlier in 0..step { @heads[earlier] != @heads[step] }
}

// The steps in the same family as `step`, in order, including itself.
pub fn Families.relatives(self, step: Size) -> List<Size> {
  require step < @heads.size
  claim every other: Size {
    result.has(other) == (other < @heads.size and @are_linked(step, other))
  }

  @steps().filter(other => @are_linked(step, other))
}

// The head of each family, in order.
pub fn Families.all(self) -> List<Size> {
  claim every step: Size { result.has(step) == @is_first(step) }
  claim every index in 1..result.size { result[index - 1] < result[index] }

  @steps().filter(step => @heads[step] == step)
}

// The head of each family that has none of the `marks`, in order.
pub fn Families.free_of(self, marks: [Size]) -> List<Size> {
  claim every step: Size {
    result.has(step) == (@is_first(step) and not @has_mark(step, marks))
  }

  claim every index in 1..result.size { result[index - 1] < result[index] }

  @steps().filter(step => @heads[step] == step and not marks.any(mark => @heads.get(mark) == step))
}

// Those of the `marks` that are in the same family as `step`, in order.
pub fn Families.marks_in(self, step: Size, marks: [Size]) -> List<Size> {
  require step < @heads.size
  claim every other: Size {
    result.has(other) == (marks.has(other) and other < @heads.size and @are_linked(step, other))
  }

  @relatives(step).filter(other => marks.has(other))
}

// Whether one of the `marks` is in this step's family.
pub spec fn Families.has_mark(self, step: Int, marks: [Size]) -> Bool {
  0 <= step < @heads.size
    and any mark in marks { mark < @heads.size and @heads[mark] == @heads[step] }
}

// The first of the `marks` in this step's family, or the family's head if it has none.
pub fn Families.leader(self, step: Size, marks: [Size]) -> Size {
  require step < @heads.size
  claim result < @heads.size and @are_linked(step, result)
  claim every other in 0..@heads.size {
    if @are_linked(step, other) and @leads(other, marks) { result == other }
  }

  @steps().find_where(other => @are_linked(step, other) and marks.has(other)) else @heads[step]
}

// Whether it's the lowest marked step of its family, or the first step of a family that has no
// mark.
pub spec fn Families.leads(self, step: Int, marks: [Size]) -> Bool {
  if not @has_mark(step, marks) { return @is_first(step) }
  (any mark in marks { mark == step })
    and every mark in marks { mark >= step or @heads[mark] != @heads[step] }
}

// How many notes the composer is free to choose.
pub fn Families.count(self) -> Size {
  claim result == range_list(0, @shape.length).count(step => @is_first(step))

  @all().size
}

pub fn Families.steps(self) -> List<Size> { List.filled_by(@heads.size, step => step) }
