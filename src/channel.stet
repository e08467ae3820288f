// Where the stations' parts of the rivers lie on the grid. A river can be narrower than a cell, so
// the cells whose centres it holds don't tell all of it.
import ./geometry { Point, Segment }
import ./grid { Grid }

// `cells` are those whose centres are inside the outline.
pub data Channel { station: Size, outline: List<Point>, cells: List<Size> }

// One side of a channel's outline.
pub data Bank { channel: Size, side: Segment }

// Some channels, arranged for looking them up by cell.
pub type Water {
  pub readonly owners: Map<Size, List<Size>>,      // the channels that hold each cell's centre
  pub readonly banks_near: Map<Size, List<Bank>>,  // all that pass within a cell's width of it
}

pub fn Water.new(grid: Grid, channels: [Channel]) -> Water {
  var owners = Map<Size, List<Size>>(), banks_near = Map<Size, List<Bank>>()
  for channel, Channel { outline, cells, .. } in channels {
    for cell in cells { owners.get_or_insert(cell, []).push(channel) }

    for side in geometry.sides_of(outline) {
      for cell in grid.cells_beside(side) {
        banks_near.get_or_insert(cell, []).push(Bank { channel, side })
      }
    }
  }

  Water { owners, banks_near }
}

// Whether this is a channel's cell.
pub fn Water.holds(self, cell: Size) -> Bool { @owners.has(cell) }

// Whether a point on the map is inside any channel's outline. Channels may overlap, so each is
// followed by itself, from the centre of the point's cell.
pub fn Water.covers(self, grid: Grid, point: Point) -> Bool {
  cell = grid.cell_holding(point)
  banks = @banks_near.get(cell) else return @holds(cell)
  step = Segment { from: grid.centre(cell), to: grid.nearest_in(cell, point) }
  var inside = Set.of(@owners.get(cell) else [])
  for Bank { channel, side } in banks {
    if step.crosses(side) and not inside.add(channel) { inside.swap_remove(channel) }
  }

  not inside.is_empty()
}

// Returns the nearest point on a bank, if any is near.
pub fn Water.nearest_edge(self, grid: Grid, point: Point) -> Point? {
  edges = (try @banks_near.get(grid.cell_holding(point))).map(bank => bank.side.nearest_to(point))
  try edges.min_by(each => each.squared_distance(point))
}
