// The ground and its embankments, and the links between cells that water can run along.
//
// An embankment is much thinner than a cell, so it doesn't raise any ground. It raises the sill of
// each link that crosses it.
import ./barriers { Link, Links }
import ./geometry { Point, Segment }
import ./grid { cell_size, Grid }
import ./patches { Wall }
import ./units { Level, lowest_level }

// A sluice, a pipe or a canal that's too narrow to show in the grid. Water runs either way.
pub data Culvert { from: Size, to: Size, sill: Level }

pub type Terrain {
  pub readonly grid: Grid,
  walls: List<Wall>,
  walls_near: Map<Size, List<Wall>>,  // every wall that passes within a cell's width of its centre
}

pub fn Terrain.new(take grid: Grid, take walls: List<Wall>) -> Terrain {
  var walls_near = Map<Size, List<Wall>>()
  for wall in walls {
    for sample in wall.line.samples(cell_size / 2) {
      for cell in grid.cells_near(sample, cell_size + cell_size / 2) {
        edit near = walls_near.get_or_insert(cell, [])
        if near.last() != wall { near.push(wall) }
      }
    }
  }

  Terrain { grid, walls, walls_near }
}

// Returns the highest crest between a cell's centre and a point that's within a cell's width of it.
fn Terrain.crest_between(self, cell: Size, point: Point) -> Level? {
  step = Segment { from: @grid.centre(cell), to: point }
  (try @walls_near.get(cell)).filter(wall => step.crosses(wall.line)).map(wall => wall.crest).max()
}

// Returns the nearest cell that's on the point's own side of every embankment. The cell that the
// point lies in won't do, since a house on the river's side may share it with protected land.
pub fn Terrain.cell_at(self, point: Point) -> Size? {
  if not @grid.contains(point) { return none }
  same_side = @grid.cells_near(point, cell_size).filter(cell => @crest_between(cell, point) is none)
  try same_side.min_by(cell => @grid.centre(cell).squared_distance(point))
}

// Returns the link from one cell to another by way of a point near both.
fn Terrain.link_by(self, from: Size, point: Point, to: Size) -> Link {
  crest =
    max(@crest_between(from, point) else lowest_level, @crest_between(to, point) else lowest_level)
  Link { to, sill: max(max(@grid.ground_at(point), @grid.ground[to]), crest) }
}

// A dip or a breach that's narrower than a cell can fall between the straight links. So links also
// pass through the middle of each wall, and just beyond each of its ends.
fn weak_points(wall: Wall) -> List<Point> {
  line = wall.line
  span = line.span()
  if span == 0 { return [] }
  clearance = 2
  [line.point_at(-clearance, span), line.point_at(1, 2), line.point_at(span + clearance, span)]
}

// No link leads into a cell of `river`, because water that gets there takes the river's own level.
pub fn Terrain.links(self, culverts: [Culvert], river: Set<Size>) -> Links {
  var links = List.filled_by(@grid.ground.size, from => {
    @grid.neighbours(from).map(to => @link_by(from, @grid.centre(to), to))
  })

  for point in @walls.flat_map(wall => weak_points(wall)) {
    if not @grid.contains(point) { continue }  // An embankment that reaches the map's edge holds.
    around = @grid.cells_near(point, cell_size)
    for from in around {
      for to in around { links[from].push(@link_by(from, point, to)) }
    }
  }

  for Culvert { from, to, sill } in culverts {
    links[from].push(Link { to, sill })
    links[to].push(Link { to: from, sill })
  }

  for edit outgoing in links { outgoing.retain(link => not river.has(link.to)) }

  links
}
