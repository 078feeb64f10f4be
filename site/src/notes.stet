// What one step of a melody can hold.

pub const degree_count = 8

// A place in the scale, counted up from its lowest pitch.
pub type Degree = Int where 0 <= it < degree_count

// A rest is a note like any other, so every rule about notes covers rests too.
pub type Note = rest | pitch(Degree)

// Counts degrees from 1, with 0 for a rest. Codes and the style sheets' colors both go by this.
pub fn Note.number(self) -> Int {
  if self is :pitch(degree) { degree + 1 } else { 0 }
}
