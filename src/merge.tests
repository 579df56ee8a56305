// How close merging comes to the fewest products, in worlds so small that a search can find those.

import ./values { Value }

// How many minutes, hours, days and months there are. Each combination of them is a cell, and a set
// of cells is a bit for each.
type World { sizes: [Int; 4], by_weekday: Bool }

fn World.cells(self) -> List<[Value; 4]> {
  var cells = List<[Value; 4]>()
  for minute in 1..=@sizes[0] {
    for hour in 1..=@sizes[1] {
      for day in 1..=@sizes[2] {
        for month in 1..=@sizes[3] { cells.push([minute, hour, day, month]) }
      }
    }
  }

  cells
}

fn World.products(self, set: Int) -> List<Product> {
  var products = List<Product>()
  for index, cell in @cells() {
    if (set >> index) & 1 == 0 { continue }

    day = Values.only(cell[2])
    products.push(Product {
      minutes: Values.only(cell[0]),
      hours: Values.only(cell[1]),
      days: if @by_weekday { Days { of_week: day } } else { Days { of_month: day } },
      months: Values.only(cell[3]),
    })
  }

  products
}

// Returns the fewest lines that make up each set of cells. This is the model.
fn World.fewest_possible(self) -> List<Int> {
  cells = @cells()
  var one_line = List<Int>(), counts: List<Int> = [0]
  for set in 1..1 << cells.size {
    var listed = [Set<Int>(), Set<Int>(), Set<Int>(), Set<Int>()], size = 0
    for index, cell in cells {
      if (set >> index) & 1 == 0 { continue }

      size += 1
      for field in 0..4 { listed[field].add(cell[field]) }
    }

    if size == listed[0].size * listed[1].size * listed[2].size * listed[3].size {
      one_line.push(set)
    }

    rests = one_line.filter(line => line & set == line).map(line => counts[set - line])
    counts.push(1 + (rests.min() else panic("a cell is a line")))
  }

  counts
}

// Returns how many products too many each set of cells gets.
fn World.excesses(self) -> List<Int> {
  possible = @fewest_possible()
  List.filled_by(possible.size, set => fewest(@products(set)).size - possible[set])
}

test "three values of two fields always get the fewest products" {
  sizes = each([3, 3, 1, 1], [3, 1, 3, 1], [3, 1, 1, 3], [1, 3, 3, 1], [1, 3, 1, 3], [1, 1, 3, 3])
  expect World { sizes, by_weekday: each(false, true) }.excesses().count(excess => excess != 0) == 0
}

// A cube without two opposite corners is a ring. Its best is one merge along each axis, but merging
// does all that it can along the first, and ends with four products.
test "two values of three fields get the fewest products, unless they make a ring" {
  rings = [0b0111_1110, 0b1011_1101, 0b1101_1011, 0b1110_0111]
  sizes = each([2, 2, 2, 1], [2, 2, 1, 2], [2, 1, 2, 2], [1, 2, 2, 2])
  for set, excess in (World { sizes, by_weekday: each(false, true) }).excesses() {
    expect 0 <= excess <= Int(rings.has(set))
  }
}

test "a larger world seldom gets one product too many, and never two" {
  set_time_limit(120s)

  excesses = World { sizes: [2, 3, 2, 1], by_weekday: true }.excesses()
  expect excesses.all(excess => excess is 0 | 1)
  expect excesses.size == 4096 and excesses.sum() <= 48
}
