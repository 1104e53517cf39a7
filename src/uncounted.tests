// Fish that outlast their pen's estimate.
import keys
import server/scenarios
import ./event { Event, Sorting }
import ./farm { Farm, Posting }
import ./stock { Stock }
import ./testing/events {
  counted_from, counting, deaths, feed, last_harvest, part_harvest, sorting, stocking,
}
import ./testing/farms { farm_after, fish_by_group, grams_by_group, tried }
import ./testing/replies { shown_comparison, shown_pen, shown_survivals }
import ./testing/scenes { manager, record, with_farm }
import ./testing/seasons { Job, PenId }
import ./testing/times { day }
import ./units { to_mg }

with Keys, keys.KeyChecks = scenes.fake_keys()

test "fish that outlast their estimate can still be split, and harvested from either pen" {
  var farm = farm_after([
    stocking(1, 1000, 100),
    part_harvest(1, 1000, 100),
    sorting([(1, 2, 20), (1, 1, 10)], empties: [1]),
  ])
  expect farm.apply(last_harvest(each(1, 2), 15, 2), day(0), 4)[0].fish == 15
}

// Pen 2 has 1,000 fish of group 2, and group 1 is uncounted there.
fn with_uncounted(later: [Event]) -> Farm {
  first = [stocking(1, 300, 30), stocking(2, 1000, 100), deaths(1, 300), sorting([(1, 2, 9)], [1])]
  farm_after(first[..] + later)
}

test "a stocking ends uncounted fish only if their pen has no estimate left" {
  expect fish_by_group(with_uncounted([deaths(2, 999), stocking(2, 50, 5)]), 2)
    == [(2, 1), (1, 0), (6, 50)]

  var farm = with_uncounted([deaths(2, 1000)])
  expect farm.apply(stocking(2, 50, 5), day(0), 6)
    .has(Posting { kind: :gone, group_id: 1, pen_id: 2 })
  expect fish_by_group(farm, 2) == [(6, 50)] and not farm.stock_of(2).has_uncounted_fish()
}

test "a move of part of a pen isn't in the history of its uncounted group" {
  var farm = with_uncounted([])
  expect farm.apply(sorting([(2, 3, 400)]), day(0), 5).map(part => part.group_id) == [2]
}

test "uncounted fish are charged feed only once their pen has no estimate" {
  var farm = with_uncounted([])
  expect farm.apply(feed(2, 1), day(0), 5).map(part => part.mg) == [1_000_000, 0]
  _ = farm.apply(deaths(2, 1000), day(0), 6)
  expect farm.apply(feed(2, 1), day(0), 7).map(part => part.mg) == [0, 1_000_000]
}

test "a group has a part for each estimate that ran out, however often it's split and rejoined" {
  gathered = [
    stocking(1, 300, 30),
    stocking(3, 100, 90),
    sorting([(1, 2, 100)]),
    deaths(1, 200),
    deaths(2, 100),
    deaths(3, 100),
    sorting([(1, 4, 5), (2, 4, 5)], [1, 2]),
  ]
  round = [sorting([(4, 1, 5), (4, 2, 5)], [4]), sorting([(1, 4, 5), (2, 4, 5)], [1, 2])]
  rounds = List.filled_by(each(0, 200), at => round[at % 2])
  var farm = farm_after(gathered[..] + rounds + [sorting([(3, 4, 5)], [3])])

  // A part is what the group had when its pen last got fish, so these are 300 + 100 against 100.
  expect farm.apply(part_harvest(4, 40, 20), day(0), 0).map(part => (part.fish, part.mg))
    == [(32, 16_000_000), (8, 4_000_000)]
}

test "a group that's both estimated and uncounted in a pen gets its share and all that's beyond" {
  var farm = farm_after([
    stocking(1, 400, 40),
    stocking(2, 100, 30),
    sorting([(1, 2, 100)]),
    deaths(1, 300),
    sorting([(1, 2, 9)], [1]),
  ])
  expect fish_by_group(farm, 2) == [(2, 100), (1, 100)]
  expect farm.apply(part_harvest(2, 250, 50), day(0), 6).map(part => (part.fish, part.mg))
    == [(100, 30_000_000), (150, 20_000_000)]
}

test "an uncounted group is one of a pen's 100" {
  var farm = with_uncounted(List.filled(98, stocking(2, 10, 1)))
  expect farm.apply(stocking(2, 10, 1), day(0), 103) fails :too_many_groups(2)
}

test "what's counted beyond an estimate is spread over all the moves, and not just the last" {
  farm = with_uncounted([counting([(2, 1, 600, 60), (2, 3, 600, 120)], [2])])
  expect fish_by_group(farm, each(1, 3)) == [(2, 500), (1, 100)]
  expect grams_by_group(farm, 3) == [100_000, 20_000]
}

test "a count within the estimate leaves uncounted fish behind, or ends them if it empties the pen" {
  expect fish_by_group(with_uncounted([counting([(2, 3, 900, 90)])]), 2) == [(2, 100), (1, 0)]
  var farm = with_uncounted([])
  expect farm.apply(counting([(2, 2, 900, 90)], [2]), day(0), 5)
    .has(Posting { kind: :gone, group_id: 1, pen_id: 2 })
  expect fish_by_group(farm, 2) == [(2, 900)]
}

test "groups whose estimate a count uses up stay, even if the same sorting brings other fish" {
  moves = counting([(1, 3, each(units.PositiveFish(100), 120), 10), (2, 1, 50, 5)])
  farm = farm_after([stocking(1, 100, 10), stocking(2, 100, 10), moves])
  expect fish_by_group(farm, 1) == [(1, 0), (2, 50)] and farm.stock_of(1).has_uncounted_fish()
}

// ## Against a plain record of where they are

// The fish of one group that outlasted one estimate, and the pens that they may now be in.
data Stragglers { group_id: Int, part: Int, pen_ids: List<Int> }

data Watch { all: List<Stragglers> = [] }

fn Watch.in_pen(self, pen_id: Int) -> List<Stragglers> {
  @all.filter(few => few.pen_ids.has(pen_id))
}

fn Watch.end_in(edit self, pen_id: Int) {
  for edit few in @all { few.pen_ids.retain(other => other != pen_id) }
}

fn Watch.follow(edit self, before: Farm, event: Event) {
  match event {
    :stocking(new) => if before.stock_of(new.pen_id).fish() == 0 { @end_in(new.pen_id) }
    :harvest(taken) => if taken.empties_pen { @end_in(taken.pen_id) }
    :sorting(sorted) => {
      for pen_id in event.pen_ids()
          .filter(id => before.stock_of(id).fish() <= counted_from(id, sorted)) {
        for lot in before.stock_of(pen_id).lots {
          @all.push(Stragglers { group_id: lot.group_id, part: lot.part().fish, pen_ids: [pen_id] })
        }
      }

      for edit few in @all {
        few.pen_ids = Set.of(few.pen_ids.flat_map(pen_id => ends_of(sorted, pen_id))).keys()
      }
    }
    :feed(_) | :deaths(_) | :sample(_) => {}
  }
}

fn ends_of(sorted: Sorting, pen_id: Int) -> List<Int> {
  if not sorted.empties.has(pen_id) { return [pen_id] }
  if sorted.is_counted() { return [] }
  sorted.moves.filter(move => move.from_pen_id == pen_id).map(move => move.to_pen_id)
}

// Checks a count of `fish` from `stock`, which weighed `mg` if it was a harvest.
fn expect_credit(stock: Stock, stragglers: [Stragglers], fish: Int, mg: Int?, postings: [Posting]) {
  beyond = fish - stock.fish()
  if beyond <= 0 or stragglers.is_empty() { return }
  whole = stragglers.sum(few => few.part)
  for lot in stock.lots {
    own = postings.filter(posting => posting.group_id == lot.group_id)
    extra = own.sum(posting => posting.fish) - lot.fish
    part = stragglers.filter(few => few.group_id == lot.group_id).sum(few => few.part)
    expect (extra * whole - beyond * part).abs() < whole

    // The extra fish have the mean weight, and the rest of it goes by the estimated weights.
    mean_mg = F64(mg else continue) / F64(fish)
    by_weight = if lot.fish == 0 { 0.0 } else { F64(stock.fish() * lot.mg) / F64(stock.mg()) }
    expect (F64(own.sum(posting => posting.mg)) - mean_mg * (F64(extra) + by_weight)).abs() < 3.0
  }
}

// Drawn jobs seldom use up two estimates, so a turn may begin with deaths that do.
data Turn { used_up: PenId?, job: Job }

test "after any jobs, fish that outlast an estimate are where they were put, and get their credit" (
  turns: List<Turn>,
) {
  var farm = Farm {}, watch = Watch {}, entry_id = 0
  first: List<Job> = [:stock(1, 10), :stock(1, 3), :stock(2, 20), :sort(1, 3, 3, 5, 9, false)]
  for turn in first.map(job => Turn { used_up: none, job }) + turns {
    var planned: List<Event> = [turn.job.event()]
    if turn.used_up is some(pen_id) {
      planned.insert(0, deaths(pen_id, farm.stock_of(pen_id).fish() + 7))
    }

    for event in planned {
      entry_id += 1
      (after, postings) = tried(farm, event, day(0), entry_id) catch _ { continue }
      (stock, stragglers) = (farm.stock_of(event.pen_ids()[0]), watch.in_pen(event.pen_ids()[0]))
      if event is :deaths(dead) { expect_credit(stock, stragglers, dead.fish, none, postings) }
      if event is :harvest(taken) {
        expect_credit(stock, stragglers, taken.fish, to_mg(taken.kg), postings)
      }

      if event is :sorting(sorted) {
        for pen_id in event.pen_ids() {
          moved = postings.filter(posting => posting.pen_id == pen_id)
          fish = counted_from(pen_id, sorted)
          expect_credit(farm.stock_of(pen_id), watch.in_pen(pen_id), fish, none, moved)
        }
      }

      watch.follow(farm, event)
      farm = after
      for pen_id in 1..=3 { expect_shown(farm.stock_of(pen_id), watch.in_pen(pen_id)) }
    }
  }
}

fn expect_shown(stock: Stock, stragglers: [Stragglers]) {
  expect stragglers.all(few => stock.has_group(few.group_id))
  if stock.fish() > 0 {
    expect stock.has_uncounted_fish() == not stragglers.is_empty()
  }
}

// ## Through the routes

// Pen 1 is left with the last fish of group 1, but no estimate. Pen 2 has 1,000 fish from the other
// hatchery, and pen 3 is empty.
fn use_up_first_pen() {
  for event in [
    stocking(1, 2000, 800),
    stocking(2, 1000, 400, hatchery_id: 2),
    sorting([(1, 3, 1000)]),
    last_harvest(3, 800, 400),
    part_harvest(1, 1000, 500),
  ] {
    _ = record(event)
  }
}

test "fish that outlast their estimate keep their group when they're moved in with another"
    with scenarios {
  with_farm(() => {
    use_up_first_pen()
    _ = record(sorting([(1, 2, 200)], empties: [1]))
    expect shown_pen(2).fish_and_kg() == (1000, 400) and shown_pen(2).has_uncounted_fish
    expect manager().get("/pens/2").json_at("groups.1") == `{"group_id":1,"fish":0,"kg":0.000}`
    expect manager().get("/groups/1").json_at("is_fully_harvested") == "false"
    expect shown_comparison().is_empty()

    _ = record(last_harvest(2, 1200, 600))
    expect shown_survivals() == [(1, 100), (2, 100)]
    expect shown_comparison().map(item => item.gain_kg) == [200, 100]
    expect shown_comparison().map(item => item.mixed_groups) == [1, 1]
    group = manager().get("/groups/1")
    expect [2, 3].map(at => group.int_at("history.{at}.pen_id")) == [3, 2]
    expect group.json_at("history.2.corrected.came_from")
      == `[{"pen_id":1,"fish":800,"counted":false}]`
    expect group.json_at("history.3.corrected.came_from")
      == `[{"pen_id":1,"fish":200,"counted":false}]`
  })
}

test "uncounted fish make up for their pen-mates' losses before their group gets any credit"
    with scenarios {
  with_farm(() => {
    use_up_first_pen()
    _ = record(sorting([(1, 2, 200)], empties: [1]))
    _ = record(last_harvest(2, 950, 475))
    expect shown_survivals() == [(2, 95), (1, 90)]
  })
}

test "fish that outlast their estimate keep their group when another is moved in with them"
    with scenarios {
  with_farm(() => {
    use_up_first_pen()
    _ = record(sorting([(2, 1, 1000)], empties: [2]))
    expect shown_pen(1).fish_and_kg() == (1000, 400) and shown_pen(1).has_uncounted_fish
    _ = record(last_harvest(1, 1200, 600))
    expect shown_survivals() == [(1, 100), (2, 100)]
  })
}

test "no proposal sends fish to a pen that uncounted ones were moved to" with scenarios {
  with_farm(() => {
    use_up_first_pen()
    _ = record(sorting([(1, 2, 200)], empties: [1]))
    for pen_id in [1, 3] {
      expect manager().put("/pens/{pen_id}/limit", `{"limit_kg":0.001}`).status() == 200
    }

    _ = record(stocking(scenes.add_pen("East", 300), 1000, 400))
    expect manager().get("/proposal").body == `{"moves":[],"still_crowded":[4]}`
  })
}

test "uncounted fish stay behind when part of their pen is moved, and leave when it's emptied"
    with scenarios {
  with_farm(() => {
    use_up_first_pen()
    _ = record(sorting([(1, 2, 200)], empties: [1]))
    _ = record(sorting([(2, 3, 400)]))
    _ = record(sorting([(2, 1, 800)], empties: [2]))
    expect shown_pen(3).fish_and_kg() == (400, 160) and not shown_pen(3).has_uncounted_fish
    expect shown_pen(1).fish_and_kg() == (600, 240) and shown_pen(1).has_uncounted_fish
    expect shown_pen(2).fish_and_kg() == (0, 0) and not shown_pen(2).has_uncounted_fish
    expect manager().get("/pens/2").json_at("groups") == "[]"
  })
}
