test "every note of every scale is read by the name that the grid gives it" {
  scale = Scale.all[each(0..Scale.all.size)]
  names = all_notes.map(note => scale.name_of(note)).join(" ")
  plain = names.replace("♭", "b").replace("′", each("'", "’", "‘"))
  for typed in [names, names.lower_ascii(), plain, plain.lower_ascii(), plain.upper_ascii()] {
    expect read(typed, scale) == :accepted(all_notes.map(note => some(note)))
  }
}

test "a dash is a rest, and a question mark is any note" {
  expect read("{each("-", "–", "—", "−")} ? C", :major) == :accepted([:rest, none, :pitch(0)])
}

test "spaces of any kind and number separate the words" {
  expect read("  C \t D\u{a0}E ", :major) == :accepted([:pitch(0), :pitch(1), :pitch(2)])
}

test "a lone b is the note, and a flat sign is never a letter" {
  expect read("b B", :major) == :accepted([:pitch(6), :pitch(6)])
  expect read("C ♭", :major) == :refused(:unknown_word("♭"))
  expect read("bb ♭b", :minor) == :refused(:unknown_word("♭b"))
  expect read("bb b", :minor) == :refused(:unknown_word("b"))
}

test "the first word that isn't in the scale is given back as it was typed" {
  word = each("F", "f", "eb", "G'", "C''", "CD", "C,", "--", "??", "1", "é", "🎵")
  expect read("C {word} H", :pentatonic) == :refused(:unknown_word(word))
}

test "a phrase has 2 to 16 words" {
  count = each(0..=18)
  expect read("C ".repeat(count), :major)
    == if count is 2..=16 {
      :accepted(List.filled(count, some(Note.pitch(0))))
    } else {
      :refused(:wrong_count(count))
    }
}

expect read("? ? ?", :major) == :refused(:no_notes)
expect read("? -", :major) == :accepted([none, :rest])
