// Where one channel meets the ground, the embankments and other channels.
import ./channel { Bank, Channel, Water }
import ./geometry { Point, Segment, slack }
import ./grid { cell_size, Grid }
import ./survey
import ./terrain { Terrain }
import ./units { Level, min_level }

// How far apart the middle of a river is looked for.
const survey_spacing = cell_size / 4

// Patches, each with the crest that's between it and a channel's open water, if there's any. So a
// bank that's drawn along an embankment may stray behind it.
pub type Crests = Map<Size, Level?>

pub type Course {
  // The channel's own cells, and all else that it runs through. Water gets into it from these.
  pub readonly lies_on: Crests,

  // What it runs through, or just along the edge of. Its water gets out onto these.
  pub readonly can_flood: Crests,

  water: Water,                        // this channel's alone
  steps: List<Segment>,                // its outline, in short pieces that start on the map
  open_water: Map<Size, List<Point>>,  // points in the river and clear of its banks, by their cell
}

// Where a river meets a patch, and whether it runs through it, and not just along its edge.
data Contact { patch: Size, crest: Level? = none, runs_through: Bool = true }

// Water takes the lowest way, and one with no crest is lower than any.
fn keep_lowest(edit crests: Crests, patch: Size, crest: Level?) {
  edit known = crests.get_or_insert(patch, crest)
  known = if known is some(one) and crest is some(other) { min(one, other) } else { none }
}

fn Course.add(edit self, contact: Contact) {
  keep_lowest(edit @can_flood, contact.patch, contact.crest)
  if contact.runs_through { keep_lowest(edit @lies_on, contact.patch, contact.crest) }
}

pub fn Course.new(channel: Channel, terrain: Terrain) -> Course {
  grid = terrain.grid
  water = Water(grid, [channel])
  var open_water = Map<Size, List<Point>>(), contacts = List<Contact>()
  for cell in channel.cells {
    if water.banks_near.has(cell) { open_water[cell] = [grid.centre(cell)] }
  }

  for span in grid.spans_across(channel.outline, survey_spacing) {
    point = survey.midstream(span, grid, water) else continue
    contacts.push(Contact { patch: terrain.patch_at(point) })
    open_water.get_or_insert(grid.cell_holding(point), []).push(point)
  }

  steps = geometry.sides_of(channel.outline).flat_map(side => {
    points = side.samples(survey_spacing)
    List
      .filled_by(points.size - 1, i => Segment { from: points[i], to: points[i + 1] })
      .filter(step => grid.contains(step.from))
  })

  lies_on: Crests = Map.of(channel.cells, cell => (cell, none))
  var course = Course { lies_on, can_flood: Map(), water, steps, open_water }
  for cell, _ in course.water.banks_near { contacts.append(course.contacts_in(cell, terrain)) }
  for contact in contacts { course.add(contact) }

  course
}

// Returns where the banks meet a cell's patches.
fn Course.contacts_in(self, cell: Size, terrain: Terrain) -> List<Contact> {
  (north_west, south_east) = terrain.grid.corners(cell)
  walls = terrain.wall_lines_near(cell)
  var contacts = List<Contact>()
  for Bank { side, .. } in @water.banks_near[cell] {
    if not side.touches(north_west, south_east) { continue }
    runs_through = survey.runs_through(side, cell, terrain.grid)
    if walls.is_empty() {
      contacts.push_unique(Contact { patch: cell, runs_through })
      continue
    }

    for on_bank in side.points_in(north_west, south_east, walls) {
      point = terrain.grid.nearest_in(cell, on_bank)
      for contact in @contacts_at(point, side, runs_through, terrain) {
        contacts.push_unique(contact)
      }
    }
  }

  contacts
}

// Returns the contact at a point on a bank, and if that's embanked, the one on the river's side.
// The way to the open water goes straight out from the bank first, since a slanting one could slip
// past the end of an embankment along it.
fn Course.contacts_at(
  self,
  point: Point,
  side: Segment,
  runs_through: Bool,
  terrain: Terrain,
) -> List<Contact> {
  grid = terrain.grid
  outward = Segment { from: point, to: survey.offshore(point, side, grid, @water) }
  turn = if grid.contains(outward.to) { outward.to } else { point }
  onward = Segment { from: turn, to: @nearest_open_water(turn, grid) else turn }
  beyond = terrain.crest_along(onward)
  on_bank = Contact { patch: terrain.patch_at(point), crest: beyond, runs_through }
  crest = [terrain.crest_at(point), terrain.crest_along(outward)].filter_map(each => each).max()
    else return [on_bank]

  var contacts: List<Contact> = [Contact { ..on_bank, crest: max(crest, beyond else crest) }]
  afloat = Segment { from: point, to: turn }.samples(survey.past_rounding)
  if afloat.first_where(each => each != point and terrain.is_open(each, turn)) is some(inside) {
    contacts.push(Contact { patch: terrain.patch_at(inside), crest: beyond })
  }

  contacts
}

fn Course.open_water_near(self, point: Point, grid: Grid) -> List<Point> {
  grid.cells_near(point, cell_size).flat_map(cell => @open_water.get(cell) else [])
}

fn Course.nearest_open_water(self, point: Point, grid: Grid) -> Point? {
  try @open_water_near(point, grid).min_by(each => each.squared_distance(point))
}

// Opens the channel to a culvert that ends in it or on its outline, and returns the patch where
// they meet. An end that an embankment cuts off from the open water isn't in the channel.
pub fn Course.admit(edit self, end: Point, terrain: Terrain) -> Size? {
  grid = terrain.grid
  if not @water.banks_near.has(grid.cell_holding(end)) { return none }
  mouth = try ([end] + end.ring(slack)).first_where(point => {
    grid.contains(point) and @water.covers(grid, point) and terrain.is_open(end, point)
  })

  if not @open_water_near(mouth, grid).any(each => terrain.is_open(each, mouth)) { return none }
  patch = terrain.patch_at(mouth)
  @add(Contact { patch })
  patch
}

// Returns the cell with the river's nearest open water to a point on its outline, and what water
// has to top between the two, or none if there's no open water near it. A cell's height is only
// surely the riverbed's if no bank runs through it.
fn Course.sill_at(self, point: Point, terrain: Terrain) -> (Size, Level)? {
  grid = terrain.grid
  nearest = try @nearest_open_water(point, grid)
  cell = grid.cell_holding(nearest)
  bed = if survey.any_bank_runs_through(cell, grid, @water) {
    min_level
  } else {
    terrain.ground_of(cell)
  }

  (cell, max(bed, terrain.crest_along(Segment { from: nearest, to: point }) else min_level))
}

// Water passes either way between these cells of two channels, once it's above the sill.
pub data Junction { cell: Size, other_cell: Size, sill: Level }

// Returns the places where this outline runs into the other.
pub fn Course.junctions_with(self, other: Course, terrain: Terrain) -> Set<Junction> {
  meetings = @steps.flat_map(step => survey.meetings(step, terrain.grid, other.water))
  Set.of(meetings.filter_map(point => {
    (cell, sill) = try @sill_at(point, terrain)
    (other_cell, other_sill) = try other.sill_at(point, terrain)
    Junction { cell, other_cell, sill: max(sill, other_sill) }
  }))
}
