// Numbers and lists as they're written in a sentence.
import ./shapes { Zooms }

pub fn ordinal(number: Int) -> Text {
  suffix = match number % 10 {
    _ if 11 <= number % 100 <= 13 => "th"
    1 => "st"
    2 => "nd"
    3 => "rd"
    else => "th"
  }

  "{number}{suffix}"
}

expect [2, 3, 9, 12, 81].map(ordinal) == ["2nd", "3rd", "9th", "12th", "81st"]

pub fn listed(numbers: [Int]) -> Text {
  words = numbers.map(number => "{number}")
  if words.size < 2 { return words.join("") }
  "{words[..words.size - 1].join(", ")} and {words[words.size - 1]}"
}

expect listed([4]) == "4" and listed([2, 6]) == "2 and 6" and listed([1, 3, 9]) == "1, 3 and 9"

pub fn steps(numbers: [Int]) -> Text {
  if numbers.size == 1 { "step {listed(numbers)}" } else { "steps {listed(numbers)}" }
}

// The sentence that counts the hidden notes, ready to follow another, or nothing if there are none.
pub fn hidden(count: Int) -> Text {
  if count == 0 { "" } else { " {count.with_noun("note", "notes")} hidden." }
}

pub fn zooms(chosen: Zooms) -> Text {
  chosen.all().map(zoom => "every {ordinal(zoom)}").join(" and ") + " note"
}
