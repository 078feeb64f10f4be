// A loop's length and zooms, and what it means for a melody to contain itself under them.

pub const min_length = 4
pub const max_length = 64
pub const min_zoom = 2
pub const max_zoom = 9

pub type Length = Int where min_length <= it <= max_length

// A zoom of 3 takes every third note.
pub type Zoom = Int where min_zoom <= it <= max_zoom

// A code with two equal zooms is refused, so a piece that had them would be lost at a reload.
pub data Zooms { first: Zoom, second: Zoom? = none } where second != first

// Accepts a choice from outside, but only if the two differ.
pub fn Zooms.checked(first: Zoom, second: Zoom?) -> Zooms? {
  claim (result is none) == (second == first)
  claim if result is some(zooms) { zooms.first == first and zooms.second == second }

  if second == first { none } else { Zooms { first, second } }
}

pub fn Zooms.all(self) -> List<Zoom> {
  claim every other: Zoom { result.has(other) == (other == @first or other == @second) }

  if @second is some(second) { [@first, second] } else { [@first] }
}

pub data Shape { length: Length, zooms: Zooms }

// The same zooms on a loop that's twice as long, if there's room for one.
pub fn Shape.doubled(self) -> Shape? { Shape { ..self, length: try Length.of(2 * @length) } }

// The step that a zoomed melody reads for its own `step`. Steps are counted from 0.
pub fn zoomed_step(step: Size, zoom: Zoom, length: Size) -> Size {
  require length > 0
  claim result < length

  Int(step) * zoom % length
}

// What's heard by taking every `zoom`th item, wrapping around, until there are as many as before.
pub fn zoomed<T: Copy + Equal>(melody: [T], zoom: Zoom) -> List<T> {
  claim result.size == melody.size
  claim every step in 0..melody.size { result[step] == melody[step * zoom % melody.size] }

  List.filled_by(melody.size, step => melody[zoomed_step(step, zoom, melody.size)])
}

pub spec fn survives<T: Equal>(melody: [T], zoom: Zoom) -> Bool {
  every step in 0..melody.size { melody[zoomed_step(step, zoom, melody.size)] == melody[step] }
}

// Whether the melody has the shape's length, and is unchanged by each of its zooms.
pub spec fn fits<T: Equal>(melody: [T], shape: Shape) -> Bool {
  melody.size == shape.length
    and survives(melody, shape.zooms.first)
    and (if shape.zooms.second is some(second) { survives(melody, second) } else { true })
}
