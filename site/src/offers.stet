// Finds the loops that have room for a phrase, and makes a tune of each.
import ./families { Families }
import ./notes { Note }
import ./phrases { Phrase }
import ./shapes { Length, Shape, Zooms, max_length, min_length }
import ./tunes { Tune }

// A tune that has a phrase from `start`. A family is free if the phrase gives it no note.
pub type Offer { pub readonly phrase: Phrase, pub readonly tune: Tune, pub readonly start: Size }
  claim @start < @tune.notes.size and has_phrase(@tune.notes, @phrase, @start)
  // The free families rest.
  claim every step, note in @tune.notes {
    note == :rest or any index, word in @phrase {
      word is not none
        and @tune.families.heads[(@start + index) % @tune.notes.size] == @tune.families.heads[step]
    }
  }

// Whether the melody has the phrase, note for note, from `start`.
pub spec fn has_phrase(melody: [Note], phrase: [Note?], start: Size) -> Bool {
  phrase.size <= melody.size and every index, word in phrase {
    word is none or word == melody[(start + index) % melody.size]
  }
}

// Whether the phrase is no longer than the loop, and gives no family two different notes.
pub spec fn holds(families: Families, phrase: [Note?], start: Size) -> Bool {
  length = families.heads.size
  phrase.size <= length and every a in 0..phrase.size {
    every b in 0..phrase.size {
      if families.heads[(start + a) % length] == families.heads[(start + b) % length] {
        phrase[a] is none or phrase[b] is none or phrase[a] == phrase[b]
      }
    }
  }
}

pub spec fn has_room(shape: Shape, phrase: [Note?]) -> Bool {
  any start in 0..shape.length { holds(Families(shape), phrase, start) }
}

pub fn find(phrase: [Note?], zooms: Zooms) -> List<Offer> {
  // Exactly the lengths that hold the phrase are offered, shortest first.
  claim every length: Length {
    has_room(Shape { length, zooms }, phrase) == any offer in result { offer.length() == length }
  }

  claim every index in 1..result.size { result[index - 1].length() < result[index].length() }
  claim every offer in result {
    offer.is_earliest_for(phrase) and offer.tune.shape() == Shape { length: offer.length(), zooms }
  }

  var found = List<Offer>()
  for length in min_length..=max_length {
    invariant every offer in found {
      offer.length() < length
        and has_room(offer.tune.shape(), phrase)
        and offer.tune.shape() == Shape { length: offer.length(), zooms }
    }

    // No shorter length that holds the phrase has been passed over.
    invariant every shorter: Length {
      if shorter < length and has_room(Shape { length: shorter, zooms }, phrase) {
        any offer in found { offer.length() == shorter }
      }
    }

    found.push(earliest(phrase, Shape { length, zooms }) else continue)
  }

  found
}

// How many of the phrase's first words some length holds.
pub fn longest_opening(phrase: [Note?], zooms: Zooms) -> Size {
  var count: Size = 0
  for length in min_length..=max_length {
    shape = Shape { length, zooms }
    while count < phrase.size and earliest(phrase[..count + 1], shape) is not none { count += 1 }
  }

  count
}

fn earliest(phrase: [Note?], shape: Shape) -> Offer? {
  claim (result is not none) == has_room(shape, phrase)
  claim if result is some(offer) {
    offer.tune.shape() == shape and offer.is_earliest_for(phrase)
  }

  if phrase.size > shape.length { return none }
  families = Families(shape)
  for start in 0..shape.length {
    invariant every earlier in 0..start { not holds(families, phrase, earlier) }

    given = notes_by_head(families, phrase, start) else continue
    return Offer { phrase, start, tune: Tune(families, given.map(note => note else :rest)) }
  }

  none
}

// The note that the phrase gives each family, at the family's head, or none if it gives one two.
fn notes_by_head(families: Families, phrase: [Note?], start: Size) -> List<Note?>? {
  require phrase.size <= families.heads.size
  claim (result is not none) == holds(families, phrase, start)
  claim if result is some(notes) { are_given(notes, families, phrase, start, phrase.size) }

  length = families.heads.size
  var given: List<Note?> = List.filled(length, none)
  for index, word in phrase {
    invariant are_given(given, families, phrase, start, index)

    if word is none { continue }
    head = families.heads[(start + index) % length]
    if given[head] is not none and given[head] != word { return none }
    given[head] = word
  }

  given
}

// Whether `notes` has each of the first `count` words at its family's head, and nothing else.
spec fn are_given(
  notes: [Note?],
  families: Families,
  phrase: [Note?],
  start: Size,
  count: Size,
) -> Bool {
  length = families.heads.size
  notes.size == length
    and count <= phrase.size
    and (every index in 0..count {
      phrase[index] is none or notes[families.heads[(start + index) % length]] == phrase[index]
    })
    and every head in 0..length {
      notes[head] is none or any index in 0..count {
        families.heads[(start + index) % length] == head and phrase[index] == notes[head]
      }
    }
}

// Whether it's of this phrase, from the first step that holds it.
pub spec fn Offer.is_earliest_for(self, phrase: [Note?]) -> Bool {
  @phrase == phrase and (every earlier in 0..@start { not holds(@tune.families, phrase, earlier) })
}

pub fn Offer.length(self) -> Length { @tune.shape().length }

// The phrase's steps, in order, except for those that may have any note.
pub fn Offer.pins(self) -> List<Size> {
  claim every step: Size {
    result.has(step) == any index, word in @phrase {
      word is not none and step == (@start + index) % @tune.notes.size
    }
  }

  var steps = List<Size>()
  for index, word in @phrase {
    if word is not none { steps.push((@start + index) % @tune.notes.size) }
  }

  steps.sorted()
}

// Once the offer is used, all of its pins are marks.
pub fn Offer.free_count(self) -> Size {
  claim result == range_list(0, @length())
    .count(step => @tune.families.is_first(step) and not @tune.families.has_mark(step, @pins()))

  @tune.families.free_of(@pins()).size
}

// Nothing is missed: if any tune at all has the phrase, its length is offered, from no later a
// step.
pub proof fn misses_no_tune(tune: Tune, phrase: Phrase, start: Size) {
  require start < tune.notes.size and has_phrase(tune.notes, phrase, start)
  claim any offer in find(phrase, tune.shape().zooms) {
    offer.tune.shape() == tune.shape() and offer.start <= start
  }

  prove holds(Families(tune.shape()), phrase, start)
}
