// What one step of a melody can hold.

pub const degree_count = 8

// A place in the scale, counted up from its lowest pitch.
pub type Degree = Int where 0 <= it < degree_count

// A rest is a note like any other, so every rule about notes covers rests too.
pub type Note = rest | pitch(Degree)
