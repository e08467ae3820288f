// Where a station's part of the river lies on the grid. A river can be narrower than a cell, so the
// cells whose centres it holds don't tell all of it.
import ./geometry { Point, Segment, slack }
import ./grid { cell_size, Grid }
import ./terrain { Terrain }
import ./units { Level, min_level }

// How far apart the middle of a river is looked for.
const survey_spacing = cell_size / 4

// An embankment that's drawn along a bank may stray into the water. A point that's this far from
// the banks is taken to be in front of it.
const wanted_clearance = cell_size / 50

// `cells` are those whose centres are inside the outline.
pub data Channel { station: Size, outline: List<Point>, cells: List<Size> }

// Returns the channels that hold each cell.
pub fn owners_of(channels: [Channel]) -> Map<Size, List<Size>> {
  var owners = Map<Size, List<Size>>()
  for number, channel in channels {
    for cell in channel.cells { owners.get_or_insert(cell, []).push(number) }
  }

  owners
}

// One side of a channel's outline.
pub data Bank { channel: Size, side: Segment }

pub type Banks {
  // By each cell whose centre they pass within a cell's width of.
  pub readonly near: Map<Size, List<Bank>>,
  owners: Map<Size, List<Size>>,  // the channels that hold each cell's centre
}

pub fn Banks.new(grid: Grid, channels: [Channel]) -> Banks {
  var near = Map<Size, List<Bank>>()
  for channel, Channel { outline, .. } in channels {
    for side in geometry.sides_of(outline) {
      for cell in grid.cells_beside(side) {
        near.get_or_insert(cell, []).push(Bank { channel, side })
      }
    }
  }

  Banks { near, owners: owners_of(channels) }
}

// Whether a point on the map is inside any channel's outline. Channels may overlap, so each is
// followed by itself, from the centre of the point's cell.
pub fn Banks.enclose(self, grid: Grid, point: Point) -> Bool {
  cell = grid.cell_holding(point)
  banks = @near.get(cell) else return @owners.has(cell)
  step = Segment { from: grid.centre(cell), to: grid.nearest_in(cell, point) }
  var inside = Set.of(@owners.get(cell) else [])
  for Bank { channel, side } in banks {
    if step.crosses(side) and not inside.add(channel) { inside.swap_remove(channel) }
  }

  not inside.is_empty()
}

// Returns the nearest point on a bank, if any is near.
pub fn Banks.nearest_to(self, grid: Grid, point: Point) -> Point? {
  edges = (try @near.get(grid.cell_holding(point))).map(bank => bank.side.nearest_to(point))
  try edges.min_by(each => each.squared_distance(point))
}

// Returns how far the water goes from one point toward another, which is half a cell away at most.
fn Banks.water_toward(self, grid: Grid, from: Point, to: Point) -> Point {
  var way = Segment { from, to }
  if @near.get(grid.cell_holding(from)) is some(banks) {
    for bank in banks { way = way.stopped_by(bank.side) }
  }

  way.to
}

// Returns the middle of the water that's within half a cell of a point, on one axis.
fn Banks.centred(self, grid: Grid, point: Point, is_upright: Bool) -> Point {
  (east, south) = if is_upright { (0, cell_size / 2) } else { (cell_size / 2, 0) }
  across = Segment {
    from: @water_toward(grid, point, point.moved(-east, -south)),
    to: @water_toward(grid, point, point.moved(east, south)),
  }

  across.point_at(1, 2)
}

// Returns how far a point is from the nearest bank, or 0 if it's on land.
fn Banks.clearance(self, grid: Grid, point: Point) -> Int {
  if not @enclose(grid, point) { return 0 }
  edge = @nearest_to(grid, point) else return cell_size / 2
  edge.squared_distance(point).isqrt()
}

// Returns a point in the middle of the river, given a line from one bank to another.
fn Banks.midstream(self, grid: Grid, span: Segment) -> Point? {
  middle = span.point_at(1, 2)
  if span.span() < 2 or not grid.contains(middle) { return none }

  // The line may just graze one bank, so the point is centred the other way too. At a bend or a
  // corner that can still leave it by a bank, so it's centred again until it's well clear.
  var tried = List<(Point, Int)>(), point = middle, is_upright = span.from.y == span.to.y
  for _ in 0..4 {
    point = @centred(grid, point, is_upright)
    if not grid.contains(point) { break }
    clearance = @clearance(grid, point)
    if clearance >= wanted_clearance { return point }
    tried.push((point, clearance))
    is_upright = not is_upright
  }

  tried.max_by(((_, clearance)) => clearance)?.0
}

// Returns a point that's straight out from a point on a bank, at most halfway across the river. By
// the map's edge, the water may lie off it.
fn Banks.offshore(self, grid: Grid, point: Point, side: Segment) -> Point {
  if side.span() == 0 { return point }
  var off_map: Point? = none
  for reach in [cell_size / 2, -cell_size / 2] {
    to = point.moved(
      (side.from.y - side.to.y) * reach / side.span(),
      (side.to.x - side.from.x) * reach / side.span(),
    )
    afloat = Segment { from: point, to }.point_at(2 * slack, cell_size / 2)
    if not grid.contains(afloat) {
      off_map = Segment { from: point, to }.point_at(1, 2)
    } else if @enclose(grid, afloat) {
      return Segment { from: point, to: @water_toward(grid, afloat, to) }.point_at(1, 2)
    }
  }

  off_map else point
}

// Whether a bank runs through this cell, and not just along its edge.
fn Banks.run_through(self, grid: Grid, cell: Size) -> Bool {
  (north_west, south_east) = grid.corners(cell)
  @near.get(cell) is some(banks) and banks.any(bank => {
    bank.side.touches(north_west.moved(1, 1), south_east.moved(-1, -1))
  })
}

// Returns the points at which a short step, which starts on the map, crosses or touches a bank.
fn Banks.meetings(self, grid: Grid, step: Segment) -> List<Point> {
  var points = List<Point>()
  banks = @near.get(grid.cell_holding(step.from)) else return points
  for Bank { side, .. } in banks {
    if step.crosses(side) { points.push(step.stopped_by(side).to) }
    for point in [step.from, step.point_at(1, 2)] {
      if side.runs_through(point) { points.push_unique(point) }
    }
  }

  // A point on the map's eastern or southern edge would be past an embankment that ends there.
  points
    .filter(point => grid.contains(point))
    .map(point => grid.nearest_in(grid.cell_holding(point), point))
}

// The patches that a channel lies on, each with the crest that's between it and the open water, or
// `min_level`. So a bank that's drawn along an embankment may stray behind it.
pub type Course {
  pub readonly patches: Map<Size, Level>,  // its own cells, and all else that it runs through
  pub readonly touched: Map<Size, Level>,  // what it runs through or beside, and so can flood
  banks: Banks,
  steps: List<Segment>,                // its outline, in short pieces that start on the map
  open_water: Map<Size, List<Point>>,  // points in the river and clear of its banks, by their cell
}

// Where a river meets a patch, and whether it runs through it, and not just along its edge.
data Contact { patch: Size, crest: Level = min_level, runs_through: Bool = true }

fn keep_lowest(edit crests: Map<Size, Level>, patch: Size, crest: Level) {
  edit known = crests.get_or_insert(patch, crest)
  known = min(known, crest)
}

fn Course.add(edit self, contact: Contact) {
  keep_lowest(edit @touched, contact.patch, contact.crest)
  if contact.runs_through { keep_lowest(edit @patches, contact.patch, contact.crest) }
}

pub fn Course.new(channel: Channel, terrain: Terrain) -> Course {
  grid = terrain.grid
  banks = Banks(grid, [channel])
  var open_water = Map<Size, List<Point>>(), contacts = List<Contact>()
  for cell in channel.cells {
    if banks.near.has(cell) { open_water[cell] = [grid.centre(cell)] }
  }

  for span in grid.spans_across(channel.outline, survey_spacing) {
    point = banks.midstream(grid, span) else continue
    contacts.push(Contact { patch: terrain.patch_at(point) })
    open_water.get_or_insert(grid.cell_holding(point), []).push(point)
  }

  steps = geometry.sides_of(channel.outline).flat_map(side => {
    points = side.samples(survey_spacing)
    List
      .filled_by(points.size - 1, i => Segment { from: points[i], to: points[i + 1] })
      .filter(step => grid.contains(step.from))
  })

  patches = Map.of(channel.cells, cell => (cell, Level(min_level)))
  var course = Course { patches, touched: Map(), banks, steps, open_water }
  for cell, _ in course.banks.near { contacts.append(course.contacts_in(cell, terrain)) }
  for contact in contacts { course.add(contact) }

  course
}

// Returns where the banks meet a cell's patches.
fn Course.contacts_in(self, cell: Size, terrain: Terrain) -> List<Contact> {
  (north_west, south_east) = terrain.grid.corners(cell)
  walls = terrain.wall_lines_near(cell)
  var contacts = List<Contact>()
  for Bank { side, .. } in @banks.near[cell] {
    if not side.touches(north_west, south_east) { continue }
    runs_through = side.touches(north_west.moved(1, 1), south_east.moved(-1, -1))
    if walls.is_empty() {
      contacts.push_unique(Contact { patch: cell, runs_through })
      continue
    }

    for on_bank in side.points_in(north_west, south_east, walls) {
      point = terrain.grid.nearest_in(cell, on_bank)
      for contact in @contacts_at(point, side, runs_through, terrain) {
        contacts.push_unique(contact)
      }
    }
  }

  contacts
}

// Returns the contact at a point on a bank, and if that's embanked, the one on the river's side.
// The way to the open water goes straight out from the bank first, since a slanting one could slip
// past the end of an embankment along it.
fn Course.contacts_at(
  self,
  point: Point,
  side: Segment,
  runs_through: Bool,
  terrain: Terrain,
) -> List<Contact> {
  grid = terrain.grid
  outward = Segment { from: point, to: @banks.offshore(grid, point, side) }
  turn = if grid.contains(outward.to) { outward.to } else { point }
  onward = Segment { from: turn, to: @nearest_open_water(turn, grid) else turn }
  beyond = terrain.crest_along(onward) else min_level
  on_bank = Contact { patch: terrain.patch_at(point), crest: beyond, runs_through }
  crest = [terrain.crest_at(point), terrain.crest_along(outward)].filter_map(each => each).max()
    else return [on_bank]

  var contacts: List<Contact> = [Contact { ..on_bank, crest: max(crest, beyond) }]
  afloat = Segment { from: point, to: turn }.samples(2 * slack)
  if afloat.first_where(each => each != point and terrain.is_open(each, turn)) is some(inside) {
    contacts.push(Contact { patch: terrain.patch_at(inside), crest: beyond })
  }

  contacts
}

fn Course.open_water_near(self, point: Point, grid: Grid) -> List<Point> {
  grid.cells_near(point, cell_size).flat_map(cell => @open_water.get(cell) else [])
}

fn Course.nearest_open_water(self, point: Point, grid: Grid) -> Point? {
  try @open_water_near(point, grid).min_by(water => water.squared_distance(point))
}

// Opens the channel to a culvert that ends in it or on its outline, and returns the patch where
// they meet. An end that an embankment cuts off from the open water isn't in the channel.
pub fn Course.admit(edit self, end: Point, terrain: Terrain) -> Size? {
  grid = terrain.grid
  if not @banks.near.has(grid.cell_holding(end)) { return none }
  mouth = try ([end] + end.ring(slack)).first_where(point => {
    grid.contains(point) and @banks.enclose(grid, point) and terrain.is_open(end, point)
  })

  if not @open_water_near(mouth, grid).any(water => terrain.is_open(water, mouth)) { return none }
  patch = terrain.patch_at(mouth)
  @add(Contact { patch })
  patch
}

// Returns the cell with the river's nearest open water to a point on its outline, and what water
// has to top between the two, or none if there's no open water near it. A cell's height is only
// surely the riverbed's if no bank runs through it.
fn Course.sill_at(self, point: Point, terrain: Terrain) -> (Size, Level)? {
  grid = terrain.grid
  nearest = try @nearest_open_water(point, grid)
  cell = grid.cell_holding(nearest)
  bed = if @banks.run_through(grid, cell) { min_level } else { terrain.ground_of(cell) }
  (cell, max(bed, terrain.crest_along(Segment { from: nearest, to: point }) else min_level))
}

// Water passes either way between these cells of two channels, once it's above the sill.
pub data Junction { cell: Size, other_cell: Size, sill: Level }

// Returns the places where this outline runs into the other.
pub fn Course.junctions_with(self, other: Course, terrain: Terrain) -> Set<Junction> {
  meetings = @steps.flat_map(step => other.banks.meetings(terrain.grid, step))
  Set.of(meetings.filter_map(point => {
    (cell, sill) = try @sill_at(point, terrain)
    (other_cell, other_sill) = try other.sill_at(point, terrain)
    Junction { cell, other_cell, sill: max(sill, other_sill) }
  }))
}
