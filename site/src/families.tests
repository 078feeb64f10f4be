import ./shapes { Zooms }

fn groups(shape: Shape) -> List<List<Size>> {
  families = Families(shape)
  families.all().map(head => families.relatives(head))
}

expect groups(Shape { length: 8, zooms: Zooms { first: 3 } }) == [[0], [1, 3], [2, 6], [4], [5, 7]]

expect groups(Shape { length: 7, zooms: Zooms { first: 2 } }) == [[0], [1, 2, 4], [3, 5, 6]]

expect groups(Shape { length: 8, zooms: Zooms { first: 3, second: 5 } })
  == [[0], [1, 3, 5, 7], [2, 6], [4]]

test "a zoom that shares a factor with the length also links the steps that it skips" {
  expect groups(Shape { length: 6, zooms: Zooms { first: 3 } }) == [[0, 2, 4], [1, 3, 5]]
  expect Families(Shape { length: 27, zooms: Zooms { first: 3 } }).count() == 1
}

test "a zoom that laps the loop by one step links nothing" {
  expect groups(Shape { length: 4, zooms: Zooms { first: 5 } }) == [[0], [1], [2], [3]]
}

// A slow model, which walks forward and backward along the zooms until it finds nothing new.
fn reachable(start: Int, shape: Shape) -> List<Int> {
  var found: List<Int> = [start], next = 0
  while next < found.size {
    step = found[next]
    next += 1
    for zoom in shape.zooms.all() {
      for other in 0..shape.length {
        is_neighbor = step * zoom % shape.length == other or other * zoom % shape.length == step
        if is_neighbor and not found.has(other) { found.push(other) }
      }
    }
  }

  found.sorted()
}

test "a family is all that can be reached along the zooms" (shape: Shape, place: u8) {
  step = Int(place) % shape.length
  expect Families(shape).relatives(step) == reachable(step, shape)
}
