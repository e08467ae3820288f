// Splits a cell into patches, which are the pieces of ground that its embankments keep apart. This
// is exact, so no gap or strip is too narrow to be found.
//
// The cell is sliced from north to south wherever a wall ends or meets something. No walls cross
// within a slice, so they divide it into plots, one south of another. Plots that open onto each
// other with no wall between them make up one patch.
import graph
import ./fraction { Fraction, greater, lesser, whole }
import ./geometry { Point, Segment }
import ./grid { cell_size }
import ./units { Level }

// One straight piece of an embankment.
pub data Wall { line: Segment, crest: Level }

// Where two patches meet, and the lowest crest that's between them, if there's any.
pub data Passage { from: Size, to: Size, crest: Level? }

// A wall, or the cell's northern or southern edge, as it runs across one slice.
data Border { line: Segment, west_y: Fraction, east_y: Fraction, crest: Level? }

data Plot { north: Border, south: Border, patch: Size }

data Slice { west: Fraction, east: Fraction, plots: List<Plot> }

// The part of a straight side that one patch has.
data Frontage { from: Fraction, to: Fraction, patch: Size }

// The part of a straight side that a wall stands on.
data Blockage { from: Fraction, to: Fraction, crest: Level }

// One cell's patches.
pub type Patches {
  north_west: Point,
  walls: List<Wall>,  // all that touch the cell, even at its edge
  slices: List<Slice>,
  pub readonly extra_count: Size,         // how many patches there are besides the centre's
  pub readonly overflows: List<Passage>,  // the ways over the walls within the cell, both ways
}

fn edge_at(north_west: Point, y: Int) -> Segment {
  Segment { from: Point { x: north_west.x, y }, to: Point { x: north_west.x + cell_size, y } }
}

// Returns where to slice the cell, from west to east.
fn cuts(north_west: Point, walls: [Wall]) -> List<Fraction> {
  (west, east) = (whole(north_west.x), whole(north_west.x + cell_size))
  var lines: List<Segment> = [
    edge_at(north_west, north_west.y),
    edge_at(north_west, north_west.y + cell_size),
  ]
  var xs: List<Fraction> = [west, east]
  for Wall { line, .. } in walls {
    xs.extend([whole(line.from.x), whole(line.to.x)])
    xs.append(lines.filter_map(other => line.meeting_x(other)))
    lines.push(line)
  }

  xs.sort_with((a, b) => a.is_less(b))
  var distinct: List<Fraction> = [west]
  for x in xs {
    if distinct[distinct.size - 1].is_less(x) and not east.is_less(x) { distinct.push(x) }
  }

  distinct
}

// Borders don't cross, so comparing their ends is enough.
fn Border.is_north_of(self, other: Border) -> Bool {
  @west_y.is_less(other.west_y) or @east_y.is_less(other.east_y)
}

fn border_of(line: Segment, west: Fraction, east: Fraction, crest: Level?) -> Border {
  Border { line, west_y: line.y_at(west), east_y: line.y_at(east), crest }
}

// Returns a slice's borders from north to south. Of walls that coincide, it keeps the highest.
fn borders_between(
  west: Fraction,
  east: Fraction,
  north_west: Point,
  walls: [Wall],
) -> List<Border> {
  north = border_of(edge_at(north_west, north_west.y), west, east, none)
  south = border_of(edge_at(north_west, north_west.y + cell_size), west, east, none)
  var inside = List<Border>()
  for wall in walls {
    line = wall.line.eastward()
    if west.is_less(whole(line.from.x)) or whole(line.to.x).is_less(east) { continue }
    border = border_of(line, west, east, wall.crest)
    if north.is_north_of(border) and border.is_north_of(south) { inside.push(border) }
  }

  inside.sort_with((a, b) => a.is_north_of(b))
  var borders: List<Border> = [north]
  for border in inside {
    edit last = borders[borders.size - 1]
    if last.is_north_of(border) {
      borders.push(border)
    } else if last.crest is some(kept) and border.crest is some(crest) and crest > kept {
      last = border
    }
  }

  borders + [south]
}

fn Slice.frontages(self, y_of: fn(Border) -> Fraction) -> List<Frontage> {
  @plots
    .map(plot => Frontage { from: y_of(plot.north), to: y_of(plot.south), patch: plot.patch })
    .filter(frontage => frontage.from.is_less(frontage.to))
}

fn blockage(a: Int, b: Int, crest: Level) -> Blockage {
  Blockage { from: whole(min(a, b)), to: whole(max(a, b)), crest }
}

fn blockages_at_x(walls: [Wall], x: Fraction) -> List<Blockage> {
  walls
    .filter(wall => wall.line.from.x == wall.line.to.x and whole(wall.line.from.x).equals(x))
    .map(wall => blockage(wall.line.from.y, wall.line.to.y, wall.crest))
}

fn blockages_at_y(walls: [Wall], y: Int) -> List<Blockage> {
  walls
    .filter(wall => wall.line.from.y == y and wall.line.to.y == y)
    .map(wall => blockage(wall.line.from.x, wall.line.to.x, wall.crest))
}

// Returns the lowest crest on this part of a side, or none if any of it is open. The crest can only
// drop where a wall ends.
fn lowest_crest(from: Fraction, to: Fraction, blockages: [Blockage]) -> Level? {
  ends = blockages.map(each => each.to).filter(end => from.is_less(end) and end.is_less(to))
  var crests = List<Level>()
  for at in ends + [from] {
    standing = blockages.filter(each => not at.is_less(each.from) and at.is_less(each.to))
    crests.push(try standing.map(each => each.crest).max())
  }

  crests.min()
}

// Pairs up the patches that face each other across a side. Both lists cover it, in order.
fn passages_across(near: [Frontage], far: [Frontage], blockages: [Blockage]) -> List<Passage> {
  var passages = List<Passage>(), i = 0, j = 0
  while i < near.size and j < far.size {
    (from, to) = (greater(near[i].from, far[j].from), lesser(near[i].to, far[j].to))
    if from.is_less(to) {
      crest = lowest_crest(from, to, blockages)
      passages.push(Passage { from: near[i].patch, to: far[j].patch, crest })
    }

    if near[i].to.is_less(far[j].to) { i += 1 } else { j += 1 }
  }

  passages
}

// Slices a cell, and gives each plot a number of its own, from 0 up.
fn slices_of(north_west: Point, walls: [Wall]) -> List<Slice> {
  xs = cuts(north_west, walls)
  var slices = List<Slice>(), plot_count = 0
  for i in 1..xs.size {
    borders = borders_between(xs[i - 1], xs[i], north_west, walls)
    plots = List.filled_by(borders.size - 1, j => {
      Plot { north: borders[j], south: borders[j + 1], patch: plot_count + j }
    })

    plot_count += plots.size
    slices.push(Slice { west: xs[i - 1], east: xs[i], plots })
  }

  slices
}

fn passages_among(slices: [Slice], walls: [Wall]) -> List<Passage> {
  var passages = List<Passage>()
  for i, slice in slices {
    for j in 1..slice.plots.size {
      (north, south) = (slice.plots[j - 1], slice.plots[j])
      passages.push(Passage { from: north.patch, to: south.patch, crest: south.north.crest })
    }

    if i > 0 {
      near = slices[i - 1].frontages(border => border.east_y)
      far = slice.frontages(border => border.west_y)
      passages.append(passages_across(near, far, blockages_at_x(walls, slice.west)))
    }
  }

  passages
}

fn patch_in(slices: [Slice], point: Point) -> Size {
  plots = slices[slices.partition_point(slice => not whole(point.x).is_less(slice.west)) - 1].plots
  plots[plots[1..].count(plot => plot.north.line.is_north_of(point))].patch
}

// The patch that holds the centre is numbered `cell`, and the others from `first_extra` up.
pub fn Patches.new(
  centre: Point,
  take walls: List<Wall>,
  cell: Size,
  first_extra: Size,
) -> Patches {
  north_west = Point { x: centre.x - cell_size / 2, y: centre.y - cell_size / 2 }
  var slices = slices_of(north_west, walls), joined = graph.UnionFind.new()
  passages = passages_among(slices, walls)
  for Passage { from, to, crest } in passages {
    if crest is none { _ = joined.union(from, to) }
  }

  var numbers = Map.of_pairs([(joined.find(patch_in(slices, centre)), cell)])
  for edit slice in slices {
    for edit plot in slice.plots {
      next = first_extra + numbers.size - 1
      plot.patch = numbers.get_or_insert(joined.find(plot.patch), next)
    }
  }

  var overflows = Set<Passage>()
  for passage in passages {
    (from, to) = (numbers[joined.find(passage.from)], numbers[joined.find(passage.to)])
    if from != to {
      overflows.extend([Passage { ..passage, from, to }, Passage { ..passage, from: to, to: from }])
    }
  }

  Patches { north_west, walls, slices, extra_count: numbers.size - 1, overflows: overflows.keys() }
}

pub fn Patches.undivided(centre: Point, cell: Size) -> Patches { Patches(centre, [], cell, 0) }

// Returns the patch that holds a point of the cell. One that's on a wall is taken to be a hair to
// the south-east.
pub fn Patches.at(self, point: Point) -> Size { patch_in(@slices, point) }

// Returns the middle of the side that's one step `east` or `south`, or the corner if it's both.
// Each step is -1, 0 or 1.
fn Patches.rim(self, east: Int, south: Int) -> Point {
  half = cell_size / 2
  Point { x: @north_west.x + half + east * half, y: @north_west.y + half + south * half }
}

// Returns the frontages on one side of the cell, from the north or the west.
fn Patches.side(self, east: Int, south: Int) -> List<Frontage> {
  if east < 0 { return @slices[0].frontages(border => border.west_y) }
  if east > 0 {
    return @slices[@slices.size - 1].frontages(border => border.east_y)
  }

  @slices.map(slice => {
    plot = slice.plots[if south < 0 { 0 } else { slice.plots.size - 1 }]
    Frontage { from: slice.west, to: slice.east, patch: plot.patch }
  })
}

fn patch_at_end(side: [Frontage], toward: Int) -> Size {
  side[if toward < 0 { 0 } else { side.size - 1 }].patch
}

// Returns the highest wall that leaves a corner into the cell that lies `east` and `south` of it,
// or along that cell's sides.
fn Patches.crest_leaving(self, corner: Point, east: Int, south: Int) -> Level? {
  @walls
    .filter(
      wall => wall.line.touches(corner, corner) and [wall.line.from, wall.line.to].any(end => {
        end != corner and (end.x - corner.x) * east >= 0 and (end.y - corner.y) * south >= 0
      })
    )
    .map(wall => wall.crest)
    .max()
}

// Water gets across a corner by way of either of the other two cells there. It needn't top their
// ground, but it has to top any wall that it would meet.
fn Patches.passages_by_corner(self, other: Patches, east: Int, south: Int) -> List<Passage> {
  corner = @rim(east, south)
  along_row = Passage {
    from: patch_at_end(@side(east, 0), south),
    to: patch_at_end(other.side(0, -south), -east),
    crest: @crest_leaving(corner, east, -south),
  }

  along_column = Passage {
    from: patch_at_end(@side(0, south), east),
    to: patch_at_end(other.side(-east, 0), -south),
    crest: @crest_leaving(corner, -east, south),
  }

  [along_row, along_column]
}

// Returns every way from this cell's patches to those of one that shares a side or a corner.
pub fn Patches.passages_to(self, other: Patches) -> List<Passage> {
  east = (other.north_west.x - @north_west.x).sign()
  south = (other.north_west.y - @north_west.y).sign()
  if east != 0 and south != 0 { return @passages_by_corner(other, east, south) }

  Point { x, y } = @rim(east, south)
  blockages = if east != 0 { blockages_at_x(@walls, whole(x)) } else { blockages_at_y(@walls, y) }
  passages_across(@side(east, south), other.side(-east, -south), blockages)
}

// Returns the patches that a line passes through. Where it runs along a wall or the cell's edge,
// it's taken to be a hair to the south-east.
pub fn Patches.along(self, segment: Segment) -> List<Size> {
  line = segment.eastward()
  is_upright = line.from.x == line.to.x
  var found = List<Size>()
  for slice in @slices {
    (west, east) = (greater(slice.west, whole(line.from.x)), lesser(slice.east, whole(line.to.x)))
    is_in_slice = if is_upright {
      west.equals(east) and west.is_less(slice.east)
    } else {
      west.is_less(east)
    }

    if not is_in_slice { continue }

    ends = if is_upright {
      [(west, whole(line.from.y)), (east, whole(line.to.y))]
    } else {
      [(west, line.y_at(west)), (east, line.y_at(east))]
    }

    for Plot { north, south, patch } in slice.plots {
      clears_north = ends.any(((x, y)) => north.line.y_at(x).is_less(y))
        or ends.all(((x, y)) => north.line.y_at(x).equals(y))
      if clears_north and ends.any(((x, y)) => y.is_less(south.line.y_at(x))) {
        _ = found.push_unique(patch)
      }
    }
  }

  found
}
