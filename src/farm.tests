// What each kind of entry does to a pen's estimate, and when it's refused.
import ./testing/events { deaths, feed, last_harvest, part_harvest, sample, stocking }
import ./testing/farms { farm_after, fish_and_kg, fish_by_group, tried }
import ./testing/head_count { HeadCount }
import ./testing/seasons { Job }
import ./testing/times { day }

test "deaths and part harvests leave the rest at the same mean weight" {
  farm = farm_after([stocking(1, 1000, 100), deaths(1, 100), part_harvest(1, 400, 55)])
  expect fish_and_kg(farm, 1) == (500, 50)
}

test "a last harvest empties the pen, however many were expected" {
  var farm = farm_after([stocking(1, 1000, 100)])
  counted = each(units.CountedFish(900), 1100)
  expect farm.apply(last_harvest(1, counted, 300), day(0), 2) == [
    Posting { kind: :harvested, group_id: 1, pen_id: 1, fish: counted, mg: 300_000_000 },
    Posting { kind: :gone, group_id: 1, pen_id: 1 },
  ]
  expect farm.apply(deaths(1, 1), day(0), 3) fails :pen_is_empty(1)
}

test "a count above the estimate stands, and the pen stays in use" {
  var farm = farm_after([stocking(1, 1000, 100)])
  expect farm.apply(part_harvest(1, 1020, 300), day(0), 2).map(posting => posting.fish) == [1020]
  expect fish_by_group(farm, 1) == [(1, 0)]
  expect farm.apply(last_harvest(1, 30, 9), day(0), 3)[0].fish == 30
}

test "a group whose estimate has run out stays in its pen until that gets more fish" {
  var farm = farm_after([stocking(1, 99, 99), stocking(1, 1, 1), deaths(1, 90)])
  expect fish_by_group(farm, 1) == [(1, 10), (2, 0)]
  expect farm.apply(stocking(1, 10, 10), day(0), 4)
    .has(Posting { kind: :gone, group_id: 2, pen_id: 1 })
  expect farm.apply(part_harvest(1, 40, 40), day(0), 5).map(part => part.fish) == [20, 20]
}

test "a pen holds up to 100 groups" {
  var farm = farm_after(List.filled(100, stocking(1, 10, 1)))
  expect farm.apply(stocking(1, 10, 1), day(0), 101) fails :too_many_groups(1)
}

test "feed adds weight, and a sample replaces the estimate" {
  var farm = farm_after([stocking(1, 1000, 100), feed(1, 22)])
  expect fish_and_kg(farm, 1) == (1000, 120)
  _ = farm.apply(sample(1, 50, 6.5), day(0), 3)
  expect fish_and_kg(farm, 1) == (1000, 130)
  expect farm.apply(each(feed(2, 1), sample(2, 1, 1)), day(0), 4) fails :pen_is_empty(2)
}

// ## Against a head count

// How many groups the event could bring together.
fn groups_met(farm: Farm, event: Event) -> Int {
  held = event.pen_ids().flat_map(pen_id => farm.stock_of(pen_id).group_ids().keys())
  Set.of(held).size + if event is :stocking(_) { 1 } else { 0 }
}

fn expect_head_count(jobs: [Job]) {
  var farm = Farm {}, counted = HeadCount {}
  for at, event in seasons.planned(jobs) {
    var next = copy counted
    next.apply(event) catch expected {
      _ = tried(farm, event, day(0), at) catch refusal {
        expect refusal == expected
        continue
      }

      panic("the farm should have refused that")
    }

    // A head count knows nothing of groups, so it can't foresee that a pen would have too many.
    (after, _) = tried(farm, event, day(0), at) catch refusal {
      expect refusal is :too_many_groups(_) and groups_met(farm, event) > 100
      continue
    }

    counted = next
    farm = after
    for pen_id in 1..=3 {
      stock = farm.stock_of(pen_id)
      expect counted.pens.get(pen_id) == if stock.is_empty() { none } else { Int(stock.fish()) }
    }
  }
}

test "after any jobs, each pen has the fish of a head count, and refuses just what that does" (
  jobs: List<Job>,
) {
  expect_head_count(jobs)
}

test "a head count goes on after a pen has refused one group too many" {
  expect_head_count(List.filled(100, Job.stock(1, 1)) + [Job.bury(1, 7)])
}
