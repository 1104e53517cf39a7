// How the groups in a mixed pen share its counts, its feed and its weight.
import ./event { Event }
import ./farm { Posting }
import ./growth { Growth }
import ./lots { Lot }
import ./stock { Stock }
import ./testing/events { deaths, feed, last_harvest, part_harvest, sample, sorting, stocking }
import ./testing/farms { farm_after, fish_by_group }
import ./testing/seasons { Few }
import ./testing/times { day }
import ./units

test "a mixed pen's harvest is shared by number, and its weight by weight" {
  var farm = farm_after([stocking(1, 3000, 300), stocking(1, 1000, 200)])
  parts = farm.apply(part_harvest(1, 400, 100), day(0), 3)
  expect parts.map(part => (part.fish, part.mg)) == [(300, 60_000_000), (100, 40_000_000)]
  expect parts.all(part => part.is_shared)
}

test "a mixed pen's last harvest is shared like its first, though the estimate has run out" {
  var farm =
    farm_after([stocking(1, 9900, 980), stocking(1, 100, 20), part_harvest(1, 10_000, 1000)])
  expect farm.apply(feed(1, 1), day(0), 4).map(part => part.mg) == [980_000, 20_000]
  expect farm.apply(last_harvest(1, 400, 40), day(0), 5)[..2].map(part => (part.fish, part.mg))
    == [(396, 39_200_000), (4, 800_000)]
}

test "a surplus doesn't all go to the group that has the estimate's last fish" {
  var farm =
    farm_after([stocking(1, 5000, 500), stocking(1, 5000, 500), part_harvest(1, 9999, 1000)])
  expect farm.apply(last_harvest(1, 401, 40), day(0), 4).map(part => part.fish) == [201, 200, 0, 0]
}

test "a death a day in a mixed pen is shared fairly" {
  var farm = farm_after([stocking(1, 6000, 600), stocking(1, 4000, 400)])
  for _ in 0..200 { _ = farm.apply(deaths(1, 1), day(0), 0) }
  expect fish_by_group(farm, 1) == [(1, 5880), (2, 3920)]
}

test "in a mixed pen, feed goes by weight, and a sample keeps the groups' relative sizes" {
  var farm = farm_after([stocking(1, 1000, 100), stocking(1, 1000, 300)])
  expect farm.apply(feed(1, 44), day(0), 3).map(part => part.mg) == [11_000_000, 33_000_000]
  _ = farm.apply(sample(1, 10, 4), day(0), 4)
  expect farm.stock_of(1).lots.map(lot => lot.mg) == [200_000_000, 600_000_000]
}

test "a sample gives no weight to a group that has no fish, even if the others weigh nothing" {
  var stock = Stock()
  stock.receive(
    [Lot { group_id: 1, fish: 0, mg: 0 }, Lot { group_id: 2, fish: 1, mg: 0 }],
    day(0),
    Growth(),
  )
  stock.reweigh(1, 1000)
  expect stock.lots.map(lot => lot.mg) == [0, 1000]
}

// ## However the fish come out

type Groups = List<Few> where 1 <= it.size <= 5
type Way = buried | harvested | moved
type FishLeft = Int where 0 <= it <= 3

fn Way.event(self, fish: units.PositiveFish) -> Event {
  match self {
    :buried => deaths(1, fish)
    :harvested => part_harvest(1, fish, units.Kg.units(fish))
    :moved => sorting([(1, 2, fish)])
  }
}

// Each fish weighs a gram. The first entry takes all of the estimate but `left`.
test "each group gets its part of what comes out of a pen, to within a fish for each entry" (
  groups: Groups,
  first: Way,
  left: FishLeft,
  later: List<(Way, Few)>,
) {
  stocked = groups.map(few => few * 10)
  var farm = farm_after(stocked.map(fish => stocking(1, fish, units.Kg.units(fish))))
  entries = [first.event(stocked.sum() - left)] + later.map(((way, fish)) => way.event(fish))
  var out = List<Posting>()
  for entry in entries {
    out += farm.apply(entry, day(0), 0) catch :too_few_fish(_) { continue }
  }

  whole = stocked.sum()
  (fish_out, mg_out) = (out.sum(part => part.fish), out.sum(part => part.mg))
  for at, fish in stocked {
    own = out.filter(part => part.group_id == at + 1)
    expect (own.sum(part => part.fish) * whole - fish_out * fish).abs() <= entries.size * whole
    expect (own.sum(part => part.mg) * whole - mg_out * fish).abs() <= entries.size * whole * 1000
  }
}
