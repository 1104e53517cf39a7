import ./testing/events { deaths, feed, last_harvest, part_harvest, sample, sorting, stocking }
import ./testing/farms { farm_after, fish_and_kg, fish_by_group, tried }
import ./testing/head_count { HeadCount }
import ./testing/seasons { Few, Job }
import ./testing/times { day }

test "deaths and part harvests leave the rest at the same mean weight" {
  farm = farm_after([stocking(1, 1000, 100), deaths(1, 100), part_harvest(1, 400, 55)])
  expect fish_and_kg(farm, 1) == (500, 50)
}

test "a last harvest empties the pen, however many were expected" {
  var farm = farm_after([stocking(1, 1000, 100)])
  counted = each(units.CountedFish(900), 1100)
  expect farm.apply(last_harvest(1, counted, 300), day(0), 2) == [
    Posting { kind: :harvested, group_id: 1, pen_id: 1, fish: counted, mg: 300_000_000 },
    Posting { kind: :gone, group_id: 1, pen_id: 1 },
  ]
  expect farm.apply(deaths(1, 1), day(0), 3) fails :pen_is_empty(1)
}

test "a count above the estimate stands, and the pen stays in use" {
  var farm = farm_after([stocking(1, 1000, 100)])
  expect farm.apply(part_harvest(1, 1020, 300), day(0), 2).map(posting => posting.fish) == [1020]
  expect fish_by_group(farm, 1) == [(1, 0)]
  expect farm.apply(last_harvest(1, 30, 9), day(0), 3)[0].fish == 30
}

test "a mixed pen's harvest is shared by number, and its weight by weight" {
  var farm = farm_after([stocking(1, 3000, 300), stocking(1, 1000, 200)])
  parts = farm.apply(part_harvest(1, 400, 100), day(0), 3)
  expect parts.map(part => (part.fish, part.mg)) == [(300, 60_000_000), (100, 40_000_000)]
  expect parts.all(part => part.is_shared)
}

test "a mixed pen's last load is shared like its first, though the estimate has run out" {
  var farm =
    farm_after([stocking(1, 9900, 980), stocking(1, 100, 20), part_harvest(1, 10_000, 1000)])
  expect farm.apply(feed(1, 1), day(0), 4).map(part => part.mg) == [980_000, 20_000]
  expect farm.apply(last_harvest(1, 400, 40), day(0), 5)[..2].map(part => (part.fish, part.mg))
    == [(396, 39_200_000), (4, 800_000)]
}

test "a surplus doesn't all go to the group that has the estimate's last fish" {
  var farm =
    farm_after([stocking(1, 5000, 500), stocking(1, 5000, 500), part_harvest(1, 9999, 1000)])
  expect farm.apply(last_harvest(1, 401, 40), day(0), 4).map(part => part.fish) == [201, 200, 0, 0]
}

test "a group whose estimate has run out stays in its pen until that gets more fish" {
  var farm = farm_after([stocking(1, 99, 99), stocking(1, 1, 1), deaths(1, 90)])
  expect fish_by_group(farm, 1) == [(1, 10), (2, 0)]
  expect farm.apply(stocking(1, 10, 10), day(0), 4)
    .has(Posting { kind: :gone, group_id: 2, pen_id: 1 })
  expect farm.apply(part_harvest(1, 40, 40), day(0), 5).map(part => part.fish) == [20, 20]
}

test "a death a day in a mixed pen is shared fairly" {
  var farm = farm_after([stocking(1, 6000, 600), stocking(1, 4000, 400)])
  for _ in 0..200 { _ = farm.apply(deaths(1, 1), day(0), 0) }
  expect fish_by_group(farm, 1) == [(1, 5880), (2, 3920)]
}

test "a pen holds up to 100 groups" {
  var farm = farm_after(List.filled(100, stocking(1, 10, 1)))
  expect farm.apply(stocking(1, 10, 1), day(0), 101) fails :too_many_groups(1)
}

test "feed adds weight, and a sample replaces the estimate" {
  var farm = farm_after([stocking(1, 1000, 100), feed(1, 22)])
  expect fish_and_kg(farm, 1) == (1000, 120)
  _ = farm.apply(sample(1, 50, 6.5), day(0), 3)
  expect fish_and_kg(farm, 1) == (1000, 130)
  expect farm.apply(each(feed(2, 1), sample(2, 1, 1)), day(0), 4) fails :pen_is_empty(2)
}

test "in a mixed pen, feed goes by weight, and a sample keeps the groups' relative sizes" {
  var farm = farm_after([stocking(1, 1000, 100), stocking(1, 1000, 300)])
  expect farm.apply(feed(1, 44), day(0), 3).map(part => part.mg) == [11_000_000, 33_000_000]
  _ = farm.apply(sample(1, 10, 4), day(0), 4)
  expect farm.stock_of(1).lots.map(lot => lot.mg) == [200_000_000, 600_000_000]
}

test "a sorting moves fish at their pen's mean weight" {
  farm = farm_after([stocking(1, 1000, 100), sorting([(1, 2, 300), (1, 3, 200)])])
  expect [1, 2, 3].map(pen_id => fish_and_kg(farm, pen_id)) == [(500, 50), (300, 30), (200, 20)]
}

test "an emptied pen gives up just what it has, in the proportions of its moves" {
  farm = farm_after([stocking(1, 1000, 100), sorting([(1, 2, 660), (1, 3, 440)], empties: [1])])
  expect [2, 3].map(pen_id => fish_and_kg(farm, pen_id)) == [(600, 60), (400, 40)]
  expect farm.stock_of(1).is_empty()
}

test "combined pens keep their groups apart, and a later split takes from each" {
  farm = farm_after([
    stocking(1, 3000, 300),
    stocking(2, 1000, 100),
    sorting([(2, 1, 1000)], empties: [2]),
    sorting([(1, 3, 400)]),
  ])
  expect fish_by_group(farm, 1) == [(1, 2700), (2, 900)]
  expect fish_by_group(farm, 3) == [(1, 300), (2, 100)]
}

test "two pens can trade fish in one sorting" {
  farm =
    farm_after([stocking(1, 100, 10), stocking(2, 50, 5), sorting([(1, 2, 1), (2, 1, 1)], [1, 2])])
  expect fish_by_group(farm, 1) == [(2, 50)] and fish_by_group(farm, 2) == [(1, 100)]
}

test "a sorting can't take fish that aren't there" {
  var farm = farm_after([stocking(1, 1000, 100)])
  expect farm.apply(sorting([(2, 3, 1)]), day(0), 2) fails :pen_is_empty(2)
  expect farm.apply(sorting([(1, 2, 600), (1, 3, 400)]), day(0), 2) fails :too_few_fish(1)
}

fn Farm.mg_of(self, group_id: Int) -> Int {
  @pens.values()
    .flat_map(stock => stock.lots)
    .filter(lot => lot.group_id == group_id)
    .sum(lot => lot.mg)
}

// A proposal's claim only says that a pen isn't too heavy, which losing weight would satisfy.
test "after any jobs, an unweighed sorting keeps each group's weight, and none brings an empty lot" (
  jobs: List<Job>,
) {
  var farm = Farm {}
  for number, event in seasons.accepted(seasons.planned(jobs)) {
    before = copy farm
    _ = farm.apply(event, day(number), number)
    :sorting(sorted) = event else continue
    if sorted.moves.all(move => move.kg is none) {
      for group_id in before.group_ids() { expect farm.mg_of(group_id) == before.mg_of(group_id) }
    }

    for move in sorted.moves {
      receiver = farm.stock_of(move.to_pen_id)
      expect receiver.has_uncounted_fish() or receiver.lots.all(lot => lot.fish > 0)
    }
  }
}

test "a sample gives no weight to a group that has no fish, even if the others weigh nothing" {
  var stock = Stock()
  stock.receive(
    [Lot { group_id: 1, fish: 0, mg: 0 }, Lot { group_id: 2, fish: 1, mg: 0 }],
    day(0),
    Growth(),
  )
  stock.reweigh(1, 1000)
  expect stock.lots.map(lot => lot.mg) == [0, 1000]
}

// ## However the fish come out

type Groups = List<Few> where 1 <= it.size <= 5
type Way = buried | harvested | moved
type Remnant = Int where 0 <= it <= 3

fn Way.event(self, fish: units.PositiveFish) -> Event {
  match self {
    :buried => deaths(1, fish)
    :harvested => part_harvest(1, fish, units.Kg.units(fish))
    :moved => sorting([(1, 2, fish)])
  }
}

// Each fish weighs a gram. The first load takes all of the estimate but `left`.
test "each group gets its part of what comes out of a pen, to within a fish for each load" (
  groups: Groups,
  first: Way,
  left: Remnant,
  later: List<(Way, Few)>,
) {
  stocked = groups.map(few => few * 10)
  var farm = farm_after(stocked.map(fish => stocking(1, fish, units.Kg.units(fish))))
  loads = [first.event(stocked.sum() - left)] + later.map(((way, fish)) => way.event(fish))
  var out = List<Posting>()
  for load in loads {
    out += farm.apply(load, day(0), 0) catch :too_few_fish(_) { continue }
  }

  whole = stocked.sum()
  (fish_out, mg_out) = (out.sum(part => part.fish), out.sum(part => part.mg))
  for at, fish in stocked {
    own = out.filter(part => part.group_id == at + 1)
    expect (own.sum(part => part.fish) * whole - fish_out * fish).abs() <= loads.size * whole
    expect (own.sum(part => part.mg) * whole - mg_out * fish).abs() <= loads.size * whole * 1000
  }
}

// ## Against a head count

// How many groups the event could bring together.
fn groups_met(farm: Farm, event: Event) -> Int {
  held = event.pen_ids().flat_map(pen_id => farm.stock_of(pen_id).group_ids().keys())
  Set.of(held).size + if event is :stocking(_) { 1 } else { 0 }
}

fn expect_head_count(jobs: [Job]) {
  var farm = Farm {}, counted = HeadCount {}
  for at, event in seasons.planned(jobs) {
    var next = copy counted
    next.apply(event) catch expected {
      _ = tried(farm, event, day(0), at) catch refusal {
        expect refusal == expected
        continue
      }

      panic("the farm should have refused that")
    }

    // A head count knows nothing of groups, so it can't foresee that a pen would have too many.
    (after, _) = tried(farm, event, day(0), at) catch refusal {
      expect refusal is :too_many_groups(_) and groups_met(farm, event) > 100
      continue
    }

    counted = next
    farm = after
    for pen_id in 1..=3 {
      stock = farm.stock_of(pen_id)
      expect counted.pens.get(pen_id) == if stock.is_empty() { none } else { Int(stock.fish()) }
    }
  }
}

test "after any jobs, each pen has the fish of a head count, and refuses just what that does" (
  jobs: List<Job>,
) {
  expect_head_count(jobs)
}

test "a head count goes on after a pen has refused one group too many" {
  expect_head_count(List.filled(100, Job.stock(1, 1)) + [Job.bury(1, 7)])
}
