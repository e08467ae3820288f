// Finds which of several groups of cells is nearest to each cell of a grid, in a straight line from
// centre to centre. It's exact, and takes one pass over the columns and one over the rows. This is
// Felzenszwalb and Huttenlocher's distance transform.
//
// A cell's cost is its squared distance from a group, times the number of groups, plus that group's
// number. So the least cost gives both the nearest group, and the first of any that tie.

// A place in a line of cells, with its cost. No other is cheaper to come from, from `start` until
// the next one's start.
data Origin { at: Int, cost: Int, start: Int }

// Returns the least cost of each place in a line, given that going d places adds `weight` * d * d.
fn spread(costs: [Int?], weight: Int) -> List<Int?> {
  var origins = List<Origin>()
  for at, given in costs {
    cost = given else continue
    var start = 0
    while origins.last() is some(last) {
      lead = cost - last.cost + weight * (at * at - last.at * last.at)
      overtakes_at = lead.ceil_div(2 * weight * (at - last.at))
      if overtakes_at > last.start {
        start = overtakes_at
        break
      }

      _ = origins.pop()
    }

    origins.push(Origin { at, cost, start })
  }

  var least: List<Int?> = List.filled(costs.size, none)
  for index, Origin { at, cost, start } in origins {
    end = origins.get(index + 1)?.start else costs.size
    for place in start..min(end, costs.size) {
      least[place] = cost + weight * (place - at) * (place - at)
    }
  }

  least
}

// Returns the number of each cell's nearest group. A tie goes to the first.
pub fn groups_by_cell(columns: Size, rows: Size, groups: [List<Size>]) -> List<u8> {
  require groups.size <= 256 and groups.any(cells => not cells.is_empty())

  var costs: List<Int?> = List.filled(columns * rows, none)
  for number, cells in reverse groups {
    for cell in cells { costs[cell] = number }
  }

  for column in 0..columns {
    line = List.filled_by(rows, row => costs[row * columns + column])
    for row, cost in spread(line, groups.size) { costs[row * columns + column] = cost }
  }

  var found = List<u8>()
  for line in costs.chunks(columns) {
    for cost in spread(line, groups.size) {
      found.push(u8((cost else panic("some group has a cell")) % groups.size))
    }
  }

  found
}
