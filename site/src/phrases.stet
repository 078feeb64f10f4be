// A few notes that the composer wants in a tune, and how they're read from what's typed.
import unicode
import ./notes { Note, all_notes }
import ./scales { Scale }

pub const min_words = 2
pub const max_words = 16

// A word that's none stands for any note.
pub type Phrase = List<Note?>

pub type Mistake = unknown_word(Text) | wrong_count(Size) | no_notes
pub type Reading = accepted(Phrase) | refused(Mistake)

pub fn read(typed: Str, scale: Scale) -> Reading {
  claim if result is :accepted(phrase) {
    min_words <= phrase.size <= max_words and any word in phrase { word is not none }
  }

  var words: Phrase = []
  for word in unicode.words(typed) {
    note = note_named(word, scale)
    if note is none and word != "?" { return :refused(:unknown_word(word)) }
    words.push(note)
  }

  if not (min_words <= words.size <= max_words) { return :refused(:wrong_count(words.size)) }
  if words.all(word => word is none) { return :refused(:no_notes) }
  :accepted(words)
}

fn note_named(word: Str, scale: Scale) -> Note? {
  if word is "-" | "–" | "—" | "−" { return :rest }

  // Only a b that follows the letter is a flat.
  letter = word.first_bytes(1)
  signs = word[letter.size..].lower_ascii().replace("b", "♭")
  name = letter + signs.replace("'", "′").replace("’", "′").replace("‘", "′")
  all_notes.first_where(note => scale.name_of(note).equals_no_case_ascii(name))
}
