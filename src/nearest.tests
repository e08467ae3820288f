import random

test "distance is in a straight line, and a tie goes to the first group" {
  expect groups_by_cell(5, 1, [[4], [0]]) == [1, 1, 0, 0, 0]
  expect groups_by_cell(1, 3, [[], [1], [1, 2]]) == [1, 1, 2]

  // From the corner, 3 south and 4 east is as far as 5 east, and 4 of each is further.
  expect groups_by_cell(6, 6, [[22], [5]])[0] == 0 and groups_by_cell(6, 6, [[5], [22]])[0] == 0
  expect groups_by_cell(6, 6, [[28], [5]])[0] == 1
}

test "each cell has the group that measuring to every cell finds" (seed: u32) {
  var rng = random.new(seed)
  (columns, rows) = (1 + rng.below(20), 1 + rng.below(20))
  var groups = List<List<Size>>()
  for _ in 0..=rng.below([4, 64][rng.below(2)]) {
    groups.push(List.filled_by(1 + rng.below(5), _ => rng.below(columns * rows)))
  }

  for cell, found in groups_by_cell(columns, rows, groups) {
    distances = groups.map(cells => {
      cells
        .map(to => (to / columns - cell / columns).pow(2) + (to % columns - cell % columns).pow(2))
        .min()
    })

    expect distances.find(distances.filter_map(distance => distance).min()) == Int(found)
  }
}

test "the longest grid is split in the middle" {
  (columns, rows) = each((100_000, 1), (1, 100_000))
  found = groups_by_cell(columns, rows, [[99_998], [0]])
  expect found.find(0) == 49_999 and found.find_last(1) == 49_998
}
