// Compares loop lengths by how many families they have, since each family is a note to choose.
import ./families { Families }
import ./shapes { Length, Shape, Zooms, max_length, min_length }

pub data Survey { key length: Length, families: Size, is_roomy: Bool }

// Every length, from the shortest to the longest.
pub fn survey(zooms: Zooms) -> List<Survey> {
  claim result.size == max_length - min_length + 1
  claim every index, bar in result { bar.length == min_length + index }
  claim every bar in result {
    bar.families == Families(Shape { length: bar.length, zooms }).count()
  }

  // The stars are just where the chart's legend says they are.
  claim every bar in result {
    bar.is_roomy == (is_freest(bar, result) or beats_all_shorter(bar, result))
  }

  // A star never sends the composer to a longer loop for less freedom.
  claim every bar in result {
    every other in result {
      if bar.is_roomy and other.families > bar.families { other.length > bar.length }
    }
  }

  counts = List.filled_by(
    max_length - min_length + 1,
    index => Families(Shape { length: min_length + index, zooms }).count(),
  )

  List.filled_by(counts.size, index => Survey {
    length: min_length + index,
    families: counts[index],
    is_roomy: stands_out(counts, index),
  })
}

pub spec fn is_freest(bar: Survey, chart: [Survey]) -> Bool {
  not any other in chart { other.families > bar.families }
}

pub spec fn beats_all_shorter(bar: Survey, chart: [Survey]) -> Bool {
  bar.length > min_length and every other in chart {
    if other.length < bar.length { other.families < bar.families }
  }
}

// A length stands out if it beats every shorter one, or if no length at all beats it. The shortest
// has none to beat, and would otherwise be recommended even with a single family.
fn stands_out(counts: [Size], index: Size) -> Bool {
  is_record = index > 0 and counts[..index].all(count => count < counts[index])
  is_record or counts.all(count => count <= counts[index])
}

// The lengths that have the most families of all.
pub fn freest(surveys: [Survey]) -> List<Survey> {
  claim every bar: Survey {
    result.has(bar) == (surveys.has(bar) and is_freest(bar, surveys))
  }

  claim result.is_empty() == surveys.is_empty()

  prove if surveys.max_by(bar => bar.families) is some(tallest) { is_freest(tallest, surveys) }
  surveys.filter(one => surveys.all(other => other.families <= one.families))
}

expect [0, 1, 2, 3, 4, 5].filter(index => stands_out([2, 3, 3, 1, 5, 5], index)) == [1, 4, 5]
expect stands_out([4, 2, 4], 0)

// There are 13 necklaces of six black and white beads, if the all-white one is left out.
expect freest(survey(Zooms { first: 2 })) == [Survey { length: 63, families: 13, is_roomy: true }]
