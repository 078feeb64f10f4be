import ./codes
import ./helpers { heads_by_hand, phrase_of }

// Each offer as its length, its starting step and its number of free families.
fn summaries(found: [Offer]) -> List<(Int, Int, Int)> {
  found.map(offer => (Int(offer.length()), Int(offer.start), Int(offer.free_count())))
}

test "a phrase can wrap around the end, and the free families rest" {
  found = find(phrase_of("C D E G"), Zooms { first: 3 })
  expect summaries(found[..3]) == [(8, 2, 1), (13, 11, 1), (16, 2, 3)]
  expect codes.encode(found[1].tune) == "3-3404200114212" and found[1].pins() == [0, 1, 11, 12]
}

test "a rest counts as a note, and is pinned" {
  found = find(phrase_of("E D C D E E E -", scale: :major), Zooms { first: 3, second: 5 })
  expect summaries(found) == [(44, 7, 2), (56, 9, 3)]
  expect found[0].pins() == [7, 8, 9, 10, 11, 12, 13, 14]
}

test "a question mark takes a step of the loop, but pins none" {
  found = find(phrase_of("? C ? ? ? ?"), Zooms { first: 2 })
  expect found.size == 59 and found[0].length() == 6 and found[0].pins() == [1]
}

test "a phrase can be as long as its loop, and the longest loop is offered" {
  found = find(phrase_of("C ".repeat(16)), Zooms { first: 9 })
  expect found.map(offer => Int(offer.length())) == List.filled_by(49, index => 16 + index)
}

fn summaries_by_hand(phrase: [Note?], zooms: Zooms) -> List<(Int, Int, Int)> {
  var found = List<(Int, Int, Int)>()
  for length in max(4, phrase.size)..=64 {
    heads = heads_by_hand(Shape { length, zooms })
    two_laps = heads + heads
    for start in 0..length {
      var given = Set<(Int, Int)>(), taken = Set<Int>()
      for index, word in phrase {
        note = word else continue
        given.add((two_laps[start + index], note.number()))
        taken.add(two_laps[start + index])
      }

      if given.size > taken.size { continue }
      found.push((length, start, Set.of(heads).size - taken.size))
      break
    }
  }

  found
}

type Words = List<Note?> where 2 <= it.size <= 16

test "the offers match a slow search" (phrase: Words, zooms: Zooms) {
  found = find(phrase, zooms)
  expect summaries(found) == summaries_by_hand(phrase, zooms)
  for offer in found {
    heads = heads_by_hand(offer.tune.shape())
    pinned = offer.pins().map(pin => heads[pin])
    for step, note in offer.tune.notes { expect note == :rest or pinned.has(heads[step]) }
  }

  count = longest_opening(phrase, zooms)
  expect (count == phrase.size) == not found.is_empty()
  if found.is_empty() {
    expect not summaries_by_hand(phrase[..count], zooms).is_empty()
    expect summaries_by_hand(phrase[..count + 1], zooms).is_empty()
  }
}
