import ./event { Event }
import ./farm { Farm }
import ./testing/events { feed, part_harvest, sorting, stocking }
import ./testing/farms { farm_after }
import ./testing/seasons { Headroom, Job, SmallLoad }
import ./testing/times { day }
import ./units

const kg = 1_000_000

// Pens are numbered from 0 here.
fn limits_of(limits_kg: [Int]) -> Limits {
  Map.of_pairs(List.filled_by(limits_kg.size, at => (Int(at), Size(limits_kg[at] * kg))))
}

fn pen_of(farm: Farm, limits_mg: Limits, pen_id: Int) -> PenNow {
  PenNow { stock: farm.stock_of(pen_id), limit_mg: limits_mg[pen_id] }
}

fn planned(
  events: [Event],
  limits_kg: [Int],
  horizon: Days = 0,
  load: TankLoad = 1,
) -> (List<(Int, Int, Int)>, List<Int>) {
  made = plan(farm_after(events), limits_of(limits_kg), horizon, load)
  (made.moves.map(move => (move.from_pen_id, move.to_pen_id, Int(move.fish))), made.still_crowded)
}

test "a crowded pen is evened out with an empty one, and one within its limit is left alone" {
  expect planned([stocking(0, 1200, 1200)], [1000, 1000]) == ([(0, 1, 600)], [])
  expect planned([stocking(0, 1200, 1200)], [1000, 2000]) == ([(0, 1, 800)], [])
  expect planned([stocking(0, 1000, 1000)], [1000, 1000]) == ([], [])
}

test "two crowded pens can't both have the same room" {
  expect planned([stocking(0, 1200, 1200), stocking(1, 1200, 1200)], [1000, 1000, 300])
    == ([(0, 2, 277), (1, 2, 23)], [1])
}

test "a receiver keeps room for the fish to grow" {
  // At 1% a day, 1,000 kg becomes 1,331 kg in 30 days.
  expect planned([stocking(0, 5000, 5000)], [1331, 1331], 30) == ([(0, 1, 1000)], [0])
}

test "the most urgent pen chooses first" {
  events = [stocking(0, 900, 900), stocking(1, 2000, 2000)]
  expect planned(events, [1000, 1000, 1331], 30) == ([(1, 2, 1000)], [1, 0])
}

test "groups are only mixed when there's no other room" {
  events = [stocking(0, 1100, 1100), stocking(1, 100, 100)]
  expect planned(events, [1000, 9000, 1000]).0 == [(0, 2, 550)]
  expect planned(events, [1000, 1000]).0 == [(0, 1, 500)]
}

test "nothing goes to fish of another size, or to a pen whose fish are uncounted" {
  crowded = stocking(0, 1100, 1100)
  expect planned([crowded, stocking(1, 100, 79)], [1000, 9000]) == ([], [0])
  expect planned([crowded, stocking(1, 100, 100), part_harvest(1, 100, 100)], [1000, 9000])
    == ([], [0])
}

test "a crowded pen's uncounted fish stay behind, so they don't change its moves" {
  events = [stocking(0, 1200, 1200), sorting([(0, 1, 100)]), stocking(3, 10, 10)]
  uncounted = events[..] + [part_harvest(3, 10, 10), sorting([(3, 0, 5)], [3])]
  expect planned(uncounted, [1000, 9000, 2000]) == ([(0, 1, 980)], [])
  expect planned(events, [1000, 9000, 2000]) == ([(0, 1, 980)], [])
}

test "a plan has no more moves than a sorting can" {
  (moves, still_crowded) = planned([stocking(0, 5000, 5000)], List.filled(150, 10))
  expect moves.size == 100 and still_crowded == [0]
}

type PenId = Int where 0 <= it <= 3
type Few = Int where 1 <= it <= 300
type Limit = Int where 1 <= it <= 400
type GramsEach = Int where 700 <= it <= 1300

// This checks the plan against the farm's own estimates, once the moves have been recorded.
test "any of a plan's moves can be made, and each receiver stays within its limit" (
  stockings: List<(PenId, Few, GramsEach, Bool)>,
  limits: [Limit; 5],
  horizon: Days,
  skipped: List<PenId>,
  drawn_load: SmallLoad,
) {
  var farm = Farm {}
  for at, (pen_id, fish, grams, is_fed) in stockings.first_items(100) {
    _ = farm.apply(stocking(pen_id, fish, units.Kg.units(fish * grams + 1)), day(0), at)
    if is_fed { _ = farm.apply(feed(pen_id, 0.5), day(0), 0) }
  }

  limits_mg = limits_of(limits.map(limit => Int(limit)))
  made = plan(farm, limits_mg, horizon, each(1, drawn_load))
  moves = made.moves.filter(move => not skipped.any(pen_id => pen_id == move.to_pen_id)).reversed()
  if moves.is_empty() { return }
  _ = farm.apply(
    sorting(moves.map(move => (move.from_pen_id, move.to_pen_id, move.fish))),
    day(0),
    0,
  )
  for move in moves {
    receiver = pen_of(farm, limits_mg, move.to_pen_id)
    expect receiver.stock.mg() <= receiver.limit_mg
    expect receiver.days_left(horizon) is none
    if moves.size == made.moves.size and not made.still_crowded.has(move.from_pen_id) {
      expect pen_of(farm, limits_mg, move.from_pen_id).days_left(horizon) is none
    }
  }
}

test "after any jobs, a plan can be recorded, and only the pens that it gives up on are crowded" (
  jobs: List<Job>,
  sampled: List<seasons.PenId>,
  headroom: [Headroom; 5],
  horizon: Days,
  drawn_load: SmallLoad,
) {
  var farm = farm_after(seasons.accepted(seasons.planned(jobs) + seasons.evened(sampled)))
  limits_mg = Map.of(
    [0, 1, 2, 3, 4],
    pen_id => (pen_id, seasons.limit_mg(farm.stock_of(pen_id).mg(), headroom[pen_id])),
  )

  load: TankLoad = each(1, drawn_load)
  made = plan(farm, limits_mg, horizon, load)
  if not made.moves.is_empty() {
    expect plan_and_record(edit farm, limits_mg, horizon, load, made.moves, day(0)) == made
  }

  for pen_id, _ in limits_mg {
    is_receiver = made.moves.any(move => move.to_pen_id == pen_id)
    if is_receiver or not made.still_crowded.has(pen_id) {
      expect pen_of(farm, limits_mg, pen_id).days_left(horizon) is none
    }
  }
}

test "no move has more fish than a sorting can record" {
  events = List.filled(5, stocking(0, 10_000_000, 10_000))
  (moves, still_crowded) = planned(events, [20_000, 1_000_000])
  expect moves.all(((_, _, fish)) => fish <= 10_000_000) and still_crowded.is_empty()
}

test "no move gives a pen more groups than it can hold" {
  crowded = [stocking(0, 600, 600), stocking(0, 600, 600)]
  for (groups, expected) in [(98, 1), (99, 0)] {
    (moves, _) = planned(crowded + List.filled(groups, stocking(1, 1, 1)), [1000, 1000])
    expect moves.size == expected
  }
}

test "a pen isn't taken as relieved while rounding leaves it over its limit" {
  // Three of these fish weigh 500 g, but two moves each take a fraction of a mg too little.
  var farm = farm_after([stocking(0, 6, 1)])
  limits_mg = Map.of_pairs([(0, Size(500_000)), (1, 340_000), (2, 300_000), (3, 200_000)])
  made = plan(farm, limits_mg, 0, 1)
  _ = plan_and_record(edit farm, limits_mg, 0, 1, made.moves, day(0))
  expect made.still_crowded.is_empty() and farm.stock_of(0).mg() <= 500_000
}

test "a pen isn't sent both bigger and smaller fish that don't suit each other" {
  events = [stocking(0, 1000, 1250), stocking(1, 1500, 1200), stocking(2, 10, 10)]
  (moves, still_crowded) = planned(events, [1000, 1000, 9000])
  expect moves.map(((from, _, _)) => from) == [0] and still_crowded == [1]
}

test "of all the fish that a plan brings together, none are over a quarter heavier than others" (
  grams: [GramsEach; 5],
) {
  // The first four pens are crowded, the next has room, and the last has a little and is empty.
  events = List.filled_by(5, at => stocking(at, 1000, units.Kg.units(1000 * grams[at])))
  (moves, _) = planned(events, [600, 600, 600, 600, 9000, each(1, 2000)])
  for pen_id in 4..=5 {
    met = moves.filter(((_, to, _)) => to == pen_id).map(((from, _, _)) => from) + [pen_id]
    sizes = met.filter_map(at => grams.get(at))
    expect sizes.all(one => sizes.all(other => one * 4 <= other * 5))
  }
}

// ## Tank loads

test "a move is rounded down if rounding up would take the receiver over its limit" {
  // Without loads, each of these moves would be 277 fish.
  crowded = [stocking(0, 1200, 1200)]
  expect planned(crowded, [1000, 300], load: 100) == ([(0, 1, 300)], [])
  expect planned(crowded, [1000, 299], load: 100) == ([(0, 1, 200)], [])
  expect planned(crowded, [1000, 299], load: 150) == ([(0, 1, 150)], [0])
  expect planned(crowded, [1000, 300], load: 300) == ([(0, 1, 300)], [])
  expect planned(crowded, [1000, 299], load: 300) == ([], [0])
}

test "rounding up doesn't use the room that a receiver needs for growth" {
  expect planned([stocking(0, 5000, 5000)], [1331, 1331], 30, load: 300) == ([(0, 1, 900)], [0])
}

test "rounding up may leave one fish in the crowded pen, but never none" {
  expect planned([stocking(0, 1001, 1001)], [300, 9000], load: 500) == ([(0, 1, 1000)], [])
  expect planned([stocking(0, 1000, 1000)], [300, 9000], load: 500) == ([(0, 1, 500)], [0])
}

test "a pen without room for a load is passed over, even for one where groups are mixed" {
  events = [stocking(0, 2000, 2000), stocking(1, 100, 100)]
  expect planned(events, [1000, 2000, 299], load: 300) == ([(0, 1, 1500)], [])
  expect planned(events, [1000, 2000, 500], load: 300) == ([(0, 2, 300), (0, 1, 1200)], [])
}

test "no move is rounded up to more fish than a sorting can record" {
  events = List.filled(2, stocking(0, 10_000_000, 10_000))
  expect planned(events, [10_000, 1_000_000]) == ([(0, 1, 10_000_000), (0, 1, 3_333_334)], [])
  expect planned(events, [10_000, 1_000_000], load: 3000)
    == ([(0, 1, 9_999_000), (0, 1, 3_336_000)], [])
}

// ## Against a plain version of the rules for loads

fn plain_rounding(wanted: Size, load: TankLoad, left: Size, room: Size) -> Size {
  var fish = 0
  while fish < wanted { fish += load }
  if fish >= left or fish > room { fish -= load }
  fish
}

// With no `load` nothing is rounded. This shares the planner's reckoning of urgency, room and
// evening out, which knows nothing of loads.
fn plain_plan(farm: Farm, limits_mg: Limits, horizon: Days, load: TankLoad?) -> Plan {
  var spaces = limits_mg.map((pen_id, _) => space_in(pen_of(farm, limits_mg, pen_id), horizon))
  var made = Plan {}
  for Crowded { pen_id: from, .. } in by_urgency(farm, limits_mg, horizon) {
    var pen = pen_of(farm, limits_mg, from), may_stay = fish_that_may_stay(pen, horizon)
    cargo = cargo_of(pen.stock)
    while pen.stock.fish() > may_stay and made.moves.size < 100 {
      left = pen.stock.fish()
      var choices = List<(Int, Size)>()
      for to, space in spaces {
        room = space.room_for(cargo, horizon)
        if room == 0 { continue }
        var fish = min(room, fish_to_even_out(left, may_stay, room, space.mg / cargo.heaviest_mg))
        if load is some(in_tank) { fish = plain_rounding(fish, in_tank, left, room) }
        if fish > 0 { choices.push((to, fish)) }
      }

      (to, fish) = choices.max_by(((at, _)) => {
        (not spaces[at].would_mix(cargo), spaces[at].room_for(cargo, horizon))
      }) else break

      spaces[to].receive(cargo, fish)
      made.moves.push(Move { from_pen_id: from, to_pen_id: to, fish })
      _ = pen.stock.thin(fish)
      if pen.stock.fish() <= may_stay and pen.days_left(horizon) is not none {
        may_stay = fish_that_may_stay(pen, horizon)
      }
    }

    if pen.stock.fish() > may_stay { made.still_crowded.push(from) }
  }

  made
}

type SomeStockings = List<(PenId, Few, GramsEach)> where 1 <= it.size <= 6

test "a plan follows the plain rules for loads, and a load of 1 rounds nothing" (
  stockings: SomeStockings,
  limits: [Limit; 6],
  drawn_horizon: Days,
  load: SmallLoad,
) {
  farm = farm_after(stockings.map(((pen_id, fish, grams)) => {
    stocking(pen_id, fish, units.Kg.units(fish * grams + 1))
  }))

  limits_mg = limits_of(limits.map(limit => Int(limit)))
  for horizon in [0, drawn_horizon] {
    expect plan(farm, limits_mg, horizon, load) == plain_plan(farm, limits_mg, horizon, load)
    expect plan(farm, limits_mg, horizon, 1) == plain_plan(farm, limits_mg, horizon, none)
  }
}
