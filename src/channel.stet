// Where a station's part of the river lies on the grid. A river can be narrower than a cell, so the
// cells whose centres it holds don't tell all of it.
import ./geometry { Point, Segment }
import ./grid { Grid }

// `cells` are those whose centres are inside the outline.
pub data Channel { station: Size, outline: List<Point>, cells: List<Size> }

// Returns the channels that hold each cell.
pub fn owners_of(channels: [Channel]) -> Map<Size, List<Size>> {
  var owners = Map<Size, List<Size>>()
  for number, channel in channels {
    for cell in channel.cells { owners.get_or_insert(cell, []).push(number) }
  }

  owners
}

// One side of a channel's outline.
pub data Bank { channel: Size, side: Segment }

pub type Banks {
  // By each cell whose centre they pass within a cell's width of.
  pub readonly near: Map<Size, List<Bank>>,
  owners: Map<Size, List<Size>>,  // the channels that hold each cell's centre
}

pub fn Banks.new(grid: Grid, channels: [Channel]) -> Banks {
  var near = Map<Size, List<Bank>>()
  for channel, Channel { outline, .. } in channels {
    for side in geometry.sides_of(outline) {
      for cell in grid.cells_beside(side) {
        near.get_or_insert(cell, []).push(Bank { channel, side })
      }
    }
  }

  Banks { near, owners: owners_of(channels) }
}

// Whether a point on the map is inside any channel's outline. Channels may overlap, so each is
// followed by itself, from the centre of the point's cell.
pub fn Banks.enclose(self, grid: Grid, point: Point) -> Bool {
  cell = grid.cell_holding(point)
  banks = @near.get(cell) else return @owners.has(cell)
  step = Segment { from: grid.centre(cell), to: grid.nearest_in(cell, point) }
  var inside = Set.of(@owners.get(cell) else [])
  for Bank { channel, side } in banks {
    if step.crosses(side) and not inside.add(channel) { inside.swap_remove(channel) }
  }

  not inside.is_empty()
}

// Returns the nearest point on a bank, if any is near.
pub fn Banks.nearest_to(self, grid: Grid, point: Point) -> Point? {
  edges = (try @near.get(grid.cell_holding(point))).map(bank => bank.side.nearest_to(point))
  try edges.min_by(each => each.squared_distance(point))
}
