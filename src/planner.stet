// Finds the pens that growth would overcrowd, puts their warnings in order of urgency, and proposes
// moves that relieve them.
import json { Json }
import ./event { Move, Moves, Sorting, max_moves }
import ./farm { Farm, added_mg, max_groups_in_pen }
import ./growth { Days, Rate, room_today }
import ./stock { Stock }
import ./units { max_fish }

// Each pen's weight limit, by its id.
pub type Limits = Map<Int, Size>

// The number of fish that the tank carries in one trip.
pub type TankLoad = Int where 1 <= it <= 10_000

// `moves` can be sent back as a sorting's.
pub data Plan is Json { moves: List<Move> = [], still_crowded: List<Int> = [] }

data PenNow { stock: Stock, limit_mg: Size }

// What a pen will hold after the moves so far. Its weight is an upper bound.
data Space {
  may_receive: Bool,
  mg: Size,
  limit_mg: Size,
  rate: Rate,
  means_mg: List<Size>,  // Of its own fish, and of each move that it's been sent.
  group_ids: Set<Int>,
}

// What a crowded pen's fish are like.
data Cargo { mean_mg: Size, heaviest_mg: Size, rate: Rate, group_ids: Set<Int> }

// The pen with this id has room for this many fish.
data Offer { to: Int, room: Size }

// The most urgent pens get the first choice of room. The moves fit in one sorting, and it's safe to
// make only some of them.
pub fn plan(farm: Farm, limits_mg: Limits, horizon: Days, load: TankLoad) -> Plan {
  // A proposed move never takes the receiving pen over its limit, even with all the other moves.
  claim is_safe(farm, limits_mg, result.moves)
  claim every move in result.moves { move.kg is none }
  claim is_in_loads(result.moves, load)

  // No pen chooses before a more urgent one.
  claim is_by_urgency(farm, limits_mg, horizon, result.moves.map(move => move.from_pen_id))

  var spaces = Map<Int, Space>(), made = Plan {}
  for pen_id, limit_mg in limits_mg {
    invariant is_within_limits(farm, limits_mg, spaces, [])

    spaces[pen_id] = space_in(PenNow { stock: farm.stock_of(pen_id), limit_mg }, horizon)
  }

  choosers = by_urgency(farm, limits_mg, horizon).map(pen => pen.pen_id)
  for turn, from in choosers {
    invariant is_within_limits(farm, limits_mg, spaces, made.moves)
    invariant is_in_loads(made.moves, load)
    invariant is_by_urgency(farm, limits_mg, horizon, made.moves.map(move => move.from_pen_id))
    invariant every move in made.moves { choosers[..turn].has(move.from_pen_id) }

    var pen = PenNow { stock: farm.stock_of(from), limit_mg: limits_mg[from] }
    cargo = cargo_of(pen.stock)
    var may_stay = fish_that_may_stay(pen, horizon), left = pen.stock.fish()
    while left > may_stay and made.moves.size < max_moves {
      invariant is_within_limits(farm, limits_mg, spaces, made.moves)
      invariant is_by_urgency(farm, limits_mg, horizon, made.moves.map(move => move.from_pen_id))
      invariant every move in made.moves { choosers[..=turn].has(move.from_pen_id) }

      Offer { to, room } = best_receiver(spaces, cargo, horizon, load) else break
      wanted = min(room, fish_to_even_out(left, may_stay, room, spaces[to].mg / cargo.heaviest_mg))
      fish = in_whole_loads(wanted, load, most: min(room, left - 1))
      if fish == 0 { break }
      spaces[to].receive(cargo, fish)
      made.moves.push(Move { from_pen_id: from, to_pen_id: to, fish })
      left -= fish

      // Each move is rounded, so the fish that stay can be a little heavier than was reckoned.
      // allow(slow-guard): taking the fish out goes through the pen's lots anyway.
      _ = pen.stock.thin(fish)
      if left <= may_stay and pen.days_left(horizon) is not none {
        may_stay = fish_that_may_stay(pen, horizon)
      }
    }

    if left > may_stay { made.still_crowded.push(from) }
  }

  made
}

// This is here for its claim, which joins a plan to the farm's own estimates. It makes a plan, and
// records `made` as a sorting.
pub fn plan_and_record(
  edit farm: Farm,
  limits_mg: Limits,
  horizon: Days,
  load: TankLoad,
  made: Moves,
  at: Moment,
) -> Plan {
  // If those are some or all of the plan's moves, in any order, each pen that's sent fish ends
  // within its limit.
  claim every skipped: List<Move> {
    if succeeds and is_permutation(made + skipped, result.moves) {
      every move in made {
        limits_mg.get(move.to_pen_id) is some(limit_mg) and farm.mg_in(move.to_pen_id) <= limit_mg
      }
    }
  }

  proposed = plan(farm, limits_mg, horizon, load)

  // Fewer moves add less weight.
  prove every skipped: List<Move> {
    if is_permutation(made + skipped, proposed.moves) { is_safe(farm, limits_mg, made) }
  }

  _ = farm.apply(:sorting(Sorting { moves: made }), at, 0)
  proposed
}

spec fn is_safe(farm: Farm, limits_mg: Limits, moves: [Move]) -> Bool {
  every move in moves {
    limits_mg.get(move.to_pen_id) is some(limit_mg)
      and farm.mg_in(move.to_pen_id) + added_mg(farm, moves, move.to_pen_id) <= limit_mg
  }
}

spec fn is_in_loads(moves: [Move], load: TankLoad) -> Bool {
  every move in moves { move.fish % load == 0 }
}

// Each pen has a warning, and none comes after one that's less urgent.
spec fn is_by_urgency(farm: Farm, limits_mg: Limits, horizon: Days, pen_ids: [Int]) -> Bool {
  every at in 0..pen_ids.size {
    every earlier in 0..=at {
      is_as_urgent(farm, limits_mg, horizon, pen_ids[earlier], pen_ids[at])
    }
  }
}

spec fn is_as_urgent(farm: Farm, limits_mg: Limits, horizon: Days, one: Int, other: Int) -> Bool {
  opaque

  limit = limits_mg.get(one) else return false
  other_limit = limits_mg.get(other) else return false
  days = PenNow { stock: farm.stock_of(one), limit_mg: limit }.days_left(horizon) else return false
  other_days = PenNow { stock: farm.stock_of(other), limit_mg: other_limit }.days_left(horizon)
    else return false
  lead = farm.mg_in(one) * other_limit - farm.mg_in(other) * limit
  days < other_days or (days == other_days and (lead > 0 or (lead == 0 and one <= other)))
}

spec fn is_within_limits(
  farm: Farm,
  limits_mg: Limits,
  spaces: Map<Int, Space>,
  moves: [Move],
) -> Bool {
  every pen_id, space in spaces {
    limits_mg.get(pen_id) == some(space.limit_mg)
      and space.mg == farm.mg_in(pen_id) + added_mg(farm, moves, pen_id)
  }
    and every move in moves {
      spaces.get(move.to_pen_id) is some(space) and space.mg <= space.limit_mg
    }
}

// A pen that has a warning.
pub data Crowded { pen_id: Int, days_left: Days, mg: Size, limit_mg: Size } where mg > 0

// The fewest days left, then the greatest part of its limit, and then the first to be added.
fn Crowded.is_more_urgent_than(self, other: Crowded) -> Bool {
  (@days_left, i128(other.mg) * @limit_mg, @pen_id)
    < (other.days_left, i128(@mg) * other.limit_mg, other.pen_id)
}

// Sorting needs this of any three pens.
proof fn urgency_is_an_order(a: Crowded, b: Crowded, c: Crowded) {
  claim not a.is_more_urgent_than(c) or a.is_more_urgent_than(b) or b.is_more_urgent_than(c)
}

// Warnings are listed in this order, and pens choose in it.
pub fn by_urgency(farm: Farm, limits_mg: Limits, horizon: Days) -> List<Crowded> {
  claim is_by_urgency(farm, limits_mg, horizon, result.map(pen => pen.pen_id))

  var warned = limits_mg.filter_map((pen_id, limit_mg) => {
    pen = PenNow { stock: farm.stock_of(pen_id), limit_mg }
    Crowded { pen_id, days_left: try pen.days_left(horizon), mg: pen.stock.mg(), limit_mg }
  })

  prove every a in warned {
    every b in warned {
      every c in warned {
        not a.is_more_urgent_than(c) or a.is_more_urgent_than(b) or b.is_more_urgent_than(c)
      }
    }
  } by {
    urgency_is_an_order(a, b, c)
  }

  warned.sort_with((one, other) => one.is_more_urgent_than(other))
  prove every at in 0..warned.size {
    every earlier in 0..at { not warned[at].is_more_urgent_than(warned[earlier]) }
  }

  prove every pen in warned {
    limits_mg.get(pen.pen_id) == some(pen.limit_mg)
      and pen.mg == farm.mg_in(pen.pen_id)
      and PenNow { stock: farm.stock_of(pen.pen_id), limit_mg: pen.limit_mg }.days_left(horizon)
        == some(pen.days_left)
  }

  prove is_by_urgency(farm, limits_mg, horizon, warned.map(pen => pen.pen_id)) by {
    unfold is_as_urgent
  }

  warned
}

fn PenNow.days_left(self, horizon: Days) -> Days? {
  growth.days_until_over(@stock.mg(), @limit_mg, @stock.rate(), horizon)
}

fn space_in(pen: PenNow, horizon: Days) -> Space {
  stock = pen.stock
  Space {
    may_receive: pen.days_left(horizon) is none and not stock.has_uncounted_fish(),
    mg: stock.mg(),
    limit_mg: pen.limit_mg,
    rate: if stock.is_empty() { 0 } else { stock.rate() },
    means_mg: if stock.mean_mg() is some(mg) { [mg] } else { [] },
    group_ids: stock.group_ids(),
  }
}

fn cargo_of(stock: Stock) -> Cargo {
  Cargo {
    mean_mg: stock.mean_mg() else panic("a pen that has weight has fish"),
    heaviest_mg: stock.heaviest_mg(),
    rate: stock.rate(),
    group_ids: Set.of(groups_that_move(stock)),
  }
}

// A proposal never empties a pen, so its uncounted fish stay behind.
fn groups_that_move(stock: Stock) -> List<Int> {
  stock.lots.filter_map(lot => if lot.is_all_uncounted() { none } else { lot.group_id })
}

// In a mixed pen, whole fish don't leave in exact proportion, so this allows one for each other
// group.
fn fish_that_may_stay(pen: PenNow, horizon: Days) -> Size {
  stock = pen.stock
  rounding_mg = (groups_that_move(stock).size - 1) * stock.heaviest_mg()
  room_mg = max(room_today(pen.limit_mg, stock.rate(), horizon) - rounding_mg, 0)
  Size(i128(stock.fish()) * room_mg / stock.mg())
}

// A pen that takes the fish without mixing groups comes first, and then the one with the most room.
// One without room for a whole load is passed over, so that it doesn't keep fish from the others.
fn best_receiver(spaces: Map<Int, Space>, cargo: Cargo, horizon: Days, load: TankLoad) -> Offer? {
  claim if result is some(Offer { to, room }) {
    spaces.has(to) and room > 0 and spaces[to].mg + room * cargo.heaviest_mg <= spaces[to].limit_mg
  }

  // A pen is offered just when there's one with room for a load.
  claim if result is some(offer) {
    offer.room >= load
  } else {
    every _, space in spaces { space.room_for(cargo, horizon) < load }
  }

  spaces
    .map((to, space) => Offer { to, room: space.room_for(cargo, horizon) })
    .filter(offer => offer.room >= load)
    .max_by(offer => (not spaces[offer.to].would_mix(cargo), offer.room))
}

// How many of these fish the pen can take in one move, and still be within its limit at the
// horizon.
fn Space.room_for(self, cargo: Cargo, horizon: Days) -> Size {
  claim result == 0 or @mg + result * cargo.heaviest_mg <= @limit_mg

  if not @may_receive or not @suits(cargo) { return 0 }
  if @group_ids.union(cargo.group_ids).size > max_groups_in_pen { return 0 }
  spare_mg = room_today(@limit_mg, max(@rate, cargo.rate), horizon) - @mg
  if spare_mg <= 0 { 0 } else { min(spare_mg / cargo.heaviest_mg, max_fish) }
}

// Big trout crowd small ones away from the feed, so neither may be over a quarter heavier.
fn Space.suits(self, cargo: Cargo) -> Bool {
  @means_mg.all(mg => max(mg, cargo.mean_mg) * 4 <= min(mg, cargo.mean_mg) * 5)
}

fn Space.would_mix(self, cargo: Cargo) -> Bool {
  not @group_ids.is_empty() and @group_ids != cargo.group_ids
}

fn Space.receive(edit self, cargo: Cargo, fish: Size) {
  @mg += fish * cargo.heaviest_mg
  @rate = max(@rate, cargo.rate)
  @means_mg.push(cargo.mean_mg)
  @group_ids.add_all(cargo.group_ids)
}

// Moving only the excess would bring the warning back tomorrow, so this many leaves both pens
// about equally full. It's at least the excess, apart from one fish, which always stays behind.
// `held` is what the receiver has already, counted in fish of this size.
fn fish_to_even_out(left: Size, may_stay: Size, room: Size, held: Size) -> Size {
  require left > may_stay, room > 0
  claim result < left

  stay = Int(i128(left + held) * may_stay / (may_stay + held + room))
  left - max(min(stay, may_stay), 1)
}

// It's better to thin a crowded pen too much than too little, so this rounds up, unless that would
// be over `most`.
fn in_whole_loads(fish: Size, load: TankLoad, most: Size) -> Size {
  require fish <= most
  claim result <= most
  claim result % load == 0 and fish - load < result < fish + load
  claim if fish % load == 0 { result == fish }

  // It only rounds down if one more load would be too many.
  claim result >= fish or result + load > most

  rounded_up = fish.round_up(load)
  if rounded_up <= most { rounded_up } else { rounded_up - load }
}
