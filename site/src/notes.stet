// What one step of a melody can hold.

pub const degree_count = 8

// A place in the scale, counted up from its lowest pitch.
pub type Degree = Int where 0 <= it < degree_count

// A rest is a note like any other, so every rule about notes covers rests too.
pub type Note = rest | pitch(Degree)

// Counts degrees from 1, with 0 for a rest. Codes and the style sheets' colors both go by this.
pub fn Note.number(self) -> Int {
  if self is :pitch(degree) { degree + 1 } else { 0 }
}

// Every note in order of its number, so from the rest up to the highest pitch.
pub const all_notes: List<Note> = [
  :rest, :pitch(0), :pitch(1), :pitch(2), :pitch(3), :pitch(4), :pitch(5), :pitch(6), :pitch(7),
]

expect all_notes.map(note => note.number()) == List.filled_by(degree_count + 1, number => number)
