// Finds the loops that have room for a phrase, and makes a tune of each.
import ./families { Families }
import ./notes { Note }
import ./phrases { Phrase }
import ./shapes { Length, Shape, Zoom, max_length, min_length }
import ./tunes { Tune }

// A tune that has a phrase from `start`. A family is free if the phrase gives it no note.
pub type Offer { pub readonly phrase: Phrase, pub readonly tune: Tune, pub readonly start: Size }
  claim @start < @tune.notes.size and has_phrase(@tune.notes, @phrase, @start)

// Whether the melody has the phrase, note for note, from `start`.
pub spec fn has_phrase(melody: [Note], phrase: [Note?], start: Size) -> Bool {
  phrase.size <= melody.size and every index, word in phrase {
    word is none or word == melody[(start + index) % melody.size]
  }
}

// Whether the phrase is no longer than the loop, and gives no family two different notes.
pub spec fn holds(families: Families, phrase: [Note?], start: Size) -> Bool {
  length = families.heads.size
  phrase.size <= length and every a in 0..phrase.size {
    every b in 0..phrase.size {
      if families.heads[(start + a) % length] == families.heads[(start + b) % length] {
        phrase[a] is none or phrase[b] is none or phrase[a] == phrase[b]
      }
    }
  }
}

pub spec fn has_room(shape: Shape, phrase: [Note?]) -> Bool {
  any start in 0..shape.length { holds(Families(shape), phrase, start) }
}

pub fn find(phrase: [Note?], zoom: Zoom, second_zoom: Zoom?) -> List<Offer> {
  require second_zoom != zoom

  // Exactly the lengths that hold the phrase are offered, shortest first.
  claim every length: Length {
    has_room(Shape { length, zoom, second_zoom }, phrase)
      == any offer in result { offer.length() == length }
  }

  claim every index in 1..result.size { result[index - 1].length() < result[index].length() }
  claim every offer in result {
    offer.is_earliest_for(phrase)
      and offer.tune.shape() == Shape { length: offer.length(), zoom, second_zoom }
  }

  var found = List<Offer>()
  for length in min_length..=max_length {
    found.push(earliest(phrase, Shape { length, zoom, second_zoom }) else continue)
  }

  found
}

// How many of the phrase's first words some length holds.
pub fn longest_opening(phrase: [Note?], zoom: Zoom, second_zoom: Zoom?) -> Size {
  require second_zoom != zoom

  var count: Size = 0
  for length in min_length..=max_length {
    shape = Shape { length, zoom, second_zoom }
    while count < phrase.size and earliest(phrase[..count + 1], shape) is not none { count += 1 }
  }

  count
}

fn earliest(phrase: [Note?], shape: Shape) -> Offer? {
  claim (result is not none) == has_room(shape, phrase)
  claim if result is some(offer) {
    offer.tune.shape() == shape and offer.is_earliest_for(phrase)
  }

  if phrase.size > shape.length { return none }
  families = Families(shape)
  for start in 0..shape.length {
    given = notes_by_head(families, phrase, start) else continue
    return Offer { phrase, start, tune: Tune(families, given.map(note => note else :rest)) }
  }

  none
}

// The note that the phrase gives each family, at the family's head, or none if it gives one two.
fn notes_by_head(families: Families, phrase: [Note?], start: Size) -> List<Note?>? {
  length = families.heads.size
  var given: List<Note?> = List.filled(length, none)
  for index, word in phrase {
    if word is none { continue }
    head = families.heads[(start + index) % length]
    if given[head] is not none and given[head] != word { return none }
    given[head] = word
  }

  given
}

// Whether it's of this phrase, from the first step that holds it.
pub spec fn Offer.is_earliest_for(self, phrase: [Note?]) -> Bool {
  @phrase == phrase and (every earlier in 0..@start { not holds(@tune.families, phrase, earlier) })
}

pub fn Offer.length(self) -> Length { @tune.shape().length }

// The phrase's steps, in order, except for those that may have any note.
pub fn Offer.pins(self) -> List<Size> {
  claim every step: Size {
    result.has(step) == any index, word in @phrase {
      word is not none and step == (@start + index) % @tune.notes.size
    }
  }

  var steps = List<Size>()
  for index, word in @phrase {
    if word is not none { steps.push((@start + index) % @tune.notes.size) }
  }

  steps.sorted()
}

pub fn Offer.free_count(self) -> Size { @tune.families.free_of(@pins()).size }
