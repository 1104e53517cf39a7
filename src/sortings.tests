// Sortings whose fish were neither weighed nor counted.
import keys
import tasks
import server/scenarios
import ./farm { Farm }
import ./testing/events { deaths, sorting, stocking }
import ./testing/farms { farm_after, fish_and_kg, fish_by_group }
import ./testing/replies { shown_pen }
import ./testing/scenes { add_hand, entry, record, send, with_farm }
import ./testing/seasons { Job }
import ./testing/times { day, on }

with Keys, keys.KeyChecks = scenes.fake_keys()

test "a sorting moves fish at their pen's mean weight" {
  farm = farm_after([stocking(1, 1000, 100), sorting([(1, 2, 300), (1, 3, 200)])])
  expect [1, 2, 3].map(pen_id => fish_and_kg(farm, pen_id)) == [(500, 50), (300, 30), (200, 20)]
}

test "an emptied pen gives up just what it has, in the proportions of its moves" {
  farm = farm_after([stocking(1, 1000, 100), sorting([(1, 2, 660), (1, 3, 440)], empties: [1])])
  expect [2, 3].map(pen_id => fish_and_kg(farm, pen_id)) == [(600, 60), (400, 40)]
  expect farm.stock_of(1).is_empty()
}

test "combined pens keep their groups apart, and a later split takes from each" {
  farm = farm_after([
    stocking(1, 3000, 300),
    stocking(2, 1000, 100),
    sorting([(2, 1, 1000)], empties: [2]),
    sorting([(1, 3, 400)]),
  ])
  expect fish_by_group(farm, 1) == [(1, 2700), (2, 900)]
  expect fish_by_group(farm, 3) == [(1, 300), (2, 100)]
}

test "two pens can trade fish in one sorting" {
  farm =
    farm_after([stocking(1, 100, 10), stocking(2, 50, 5), sorting([(1, 2, 1), (2, 1, 1)], [1, 2])])
  expect fish_by_group(farm, 1) == [(2, 50)] and fish_by_group(farm, 2) == [(1, 100)]
}

test "a sorting can't take fish that aren't there" {
  var farm = farm_after([stocking(1, 1000, 100)])
  expect farm.apply(sorting([(2, 3, 1)]), day(0), 2) fails :pen_is_empty(2)
  expect farm.apply(sorting([(1, 2, 600), (1, 3, 400)]), day(0), 2) fails :too_few_fish(1)
}

fn Farm.mg_of(self, group_id: Int) -> Int {
  @pens.values()
    .flat_map(stock => stock.lots)
    .filter(lot => lot.group_id == group_id)
    .sum(lot => lot.mg)
}

// A proposal's claim only says that a pen isn't too heavy, which losing weight would satisfy.
test "after any jobs, an unweighed sorting keeps each group's weight, and none brings an empty lot" (
  jobs: List<Job>,
) {
  var farm = Farm {}
  for number, event in seasons.accepted(seasons.planned(jobs)) {
    before = copy farm
    _ = farm.apply(event, day(number), number)
    :sorting(sorted) = event else continue
    if sorted.moves.all(move => move.kg is none) {
      for group_id in before.group_ids() { expect farm.mg_of(group_id) == before.mg_of(group_id) }
    }

    for move in sorted.moves {
      receiver = farm.stock_of(move.to_pen_id)
      expect receiver.has_uncounted_fish() or receiver.lots.all(lot => lot.fish > 0)
    }
  }
}

// ## Through the routes

test "a hand splits a pen, and late deaths from before that reach both halves" with scenarios {
  with_farm(() => {
    _ = record(stocking(1, 1000, 50), on("2027-01-01"))
    ann = add_hand("ann")
    expect ann.post("/entries", entry(sorting([(1, 2, 1000)]))).text_at("code") == "too_few_fish"
    expect ann.post("/entries", entry(sorting([(1, 2, 500), (1, 3, 500)], [1]))).status() == 201
    _ = record(deaths(1, 100), on("2027-01-20"))
    expect [1, 2, 3].map(pen_id => shown_pen(pen_id).fish) == [0, 450, 450]
    expect ann.post("/entries", `{"kind":"sorting","moves":[]}`).status() == 400
  })
}

test "sortings that race for the same fish neither create nor lose any" with scenarios {
  with_farm(() => {
    _ = record(stocking(1, 1000, 50))
    statuses = tasks.map_index(4, i => send(sorting([(1, 2 + i % 2, 400)])).status())
    expect statuses.sorted() == [201, 201, 409, 409]
    expect shown_pen(1).fish == 200 and shown_pen(2).fish + shown_pen(3).fish == 800
  })
}
