// Turns the degrees of a tune into pitches and names. Every scale starts on C.
import ./notes { Degree, Note, degree_count }

pub table Scale | title: Str   | semitones: [Int] {
  pentatonic    | "Pentatonic" | [0, 2, 4, 7, 9, 12, 14, 16]
  major         | "Major"      | [0, 2, 4, 5, 7, 9, 11, 12]
  minor         | "Minor"      | [0, 2, 3, 5, 7, 8, 10, 12]
  dorian        | "Dorian"     | [0, 2, 3, 5, 7, 9, 10, 12]
  hirajoshi     | "Hirajōshi"  | [0, 2, 3, 7, 8, 12, 14, 15]
  hijaz         | "Hijaz"      | [0, 1, 4, 5, 7, 8, 10, 12]
}

// A higher row of the grid always sounds higher, and the lowest is C.
claim every scale: Scale {
  scale.semitones.size == degree_count
    and scale.semitones[0] == 0
    and every degree in 1..degree_count { scale.semitones[degree - 1] < scale.semitones[degree] }
}

// No two scales are the same.
claim every one: Scale {
  every other: Scale { one == other or one.semitones != other.semitones }
}

const letters: List<Text> = ["C", "D♭", "D", "E♭", "E", "F", "G♭", "G", "A♭", "A", "B♭", "B"]

// A prime marks the upper octave, so that no two degrees have the same name.
pub fn Scale.name_of(self, note: Note) -> Text {
  :pitch(degree) = note else return "rest"
  semitones = @semitones[degree]
  letters[semitones % 12] + (if semitones >= 12 { "′" } else { "" })
}

expect Scale.pentatonic.name_of(:pitch(7)) == "E′"
expect Scale.minor.name_of(:pitch(2)) == "E♭"
expect Scale.major.name_of(:rest) == "rest"
