import ./channel { Channel }
import ./helpers { grid_text, line, wall }
import ./patches { Wall }

// Cells 0 to 4 are above cells 5 to 9, and a river runs through cells 3 and 8.
fn fields(walls: List<Wall> = []) -> Terrain {
  Terrain(grid.parse(grid_text(["11 12 13 5 14", "15 16 17 5 18"])), walls)
}

fn river() -> Water {
  outline = [(3, 0), (4, 0), (4, 2), (3, 2)].map(((x, y)) => Point { x: 1_000 * x, y: 1_000 * y })
  Water(fields().grid, [Channel { station: 0, outline, cells: [3, 8] }])
}

// Each road runs along the northern row, from the middle of one cell to the middle of another.
fn way_from(start: Size, plans: [(Str, Int, Int)]) -> Way? {
  laid = plans.map(((shelter, from, to)) => {
    lay_road(fields(), river(), shelter, [
      (line((from * 1_000 + 500, 500), (to * 1_000 + 500, 500)), 20),
    ])
  })

  Roads(fields(), laid, river()).way_from(fields(), river(), Site {
    point: fields().grid.centre(start),
    patches: [start],
    cell: start,
  })
}

fn Way.summary(self) -> Text {
  "{@footings.map(footing => "{footing.patch}@{footing.surface}").join(" ")} {@shelter}"
}

test "the way is a walk at ground level, and then just the rest of the road" {
  expect way_from(6, [("school", 2, 0)])?.summary() == "6@16.00 1@12.00 1@20.00 0@20.00 school"
}

test "none of the road counts that's behind the place where it's joined, even at its very end" {
  expect way_from(2, [("school", 0, 2)])?.summary() == "2@13.00 2@20.00 school"
}

test "the nearest road is taken" {
  expect way_from(7, [("school", 0, 0), ("mosque", 1, 1)])?.shelter == "mosque"
}

test "a river is crossed only by a bridge" {
  expect way_from(9, [("school", 2, 0)]) is none
  expect way_from(9, [("school", 4, 2)])?.summary()
    == "9@18.00 4@14.00 4@20.00 3@20.00 2@20.00 school"
}

test "a road that's hemmed in between embankments counts the cells on both sides" {
  walls = [900, 1_100].map(y => wall((0, y), (3_000, y), crest: 20))
  road = lay_road(fields(walls), river(), "school", [(line((400, 1_000), (400, 1_000)), 19)])
  expect road.way.summary().starts_with("0@19.00 5@19.00")
}

test "a road counts a cell whose corner it clips" {
  road = lay_road(fields(), river(), "school", [(line((900, 850), (1_150, 1_100)), 19)])
  expect road.way.summary() == "0@19.00 1@19.00 6@19.00 school"
}
