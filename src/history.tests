import ./testing/events { counting, deaths, last_harvest, sorting, stocking }
import ./testing/farms { stays_after }

fn Stay.outline(self) -> (Int, Int, Int, Bool) { (@pen_id, @opening, @closing, @is_over) }

test "a sorting ends the stay in each pen that it touches, and begins the next" {
  stays = stays_after(1, [
    (0, stocking(1, 1000, 10)),
    (10, deaths(1, 100)),
    (20, sorting([(1, 2, 300)])),
    (30, sorting([(2, 1, 300)], empties: [2])),
  ])
  expect stays.map(stay => stay.outline())
    == [(1, 1000, 900, true), (1, 600, 600, true), (2, 300, 300, true), (1, 900, 900, false)]
  expect stays[0].died == 100 and stays[0].fish_seconds == (1000 * 10 + 900 * 10) * 86_400
  expect stays[3].sources == [Source { stay: 2, fish: 300 }, Source { stay: 1, fish: 600 }]
}

test "a pen that's used again after its harvest inherits nothing" {
  stays = stays_after(1, [
    (0, stocking(1, 1000, 10)),
    (1, sorting([(1, 2, 400)])),
    (2, last_harvest(2, 350, 9)),
    (3, sorting([(1, 2, 100)])),
  ])
  expect stays[2].outline() == (2, 400, 50, true)
  expect stays[4].outline() == (2, 100, 100, false)
  expect stays[4].sources == [Source { stay: 1, fish: 100 }]
}

test "a counted sorting leaves the rest of an estimate behind, unless it empties the pen" {
  is_emptied = each(false, true)
  stays = stays_after(1, [
    (0, stocking(1, 1000, 10)),
    (1, counting([(1, 1, 700, 7)], if is_emptied { [1] } else { [] })),
  ])
  stayed: List<Source> = if is_emptied { [] } else { [Source { stay: 0, fish: 300 }] }
  expect stays[1].sources == [Source { stay: 0, fish: 700, is_counted: true }] + stayed
}

test "a count that's over the estimate leaves a stay with no estimated fish" {
  stays = stays_after(1, [(0, stocking(1, 1000, 10)), (1, counting([(1, 2, 1100, 11)]))])
  expect stays.map(stay => stay.outline())
    == [(1, 1000, 1000, true), (1, 0, 0, false), (2, 1100, 1100, false)]
}
