// Growth rates: of one side, of fish that are brought together, and as the routes show them.
import keys
import random
import server/scenarios
import ./event { Event }
import ./farm { Farm }
import ./stock { Stock }
import ./testing/diaries { Diaries }
import ./testing/events { counting, deaths, feed, last_harvest, part_harvest, sorting, stocking }
import ./testing/farms { brings_estimate, farm_after, tried }
import ./testing/replies { shown_pen, shown_warnings }
import ./testing/scenes { manager, record, with_farm }
import ./testing/seasons { Few, Job, PenId }
import ./testing/times { day, on }
import ./units { Percent, PositiveKg }

with Keys, keys.KeyChecks = scenes.fake_keys()

// At 1% a day, weight is up by 33.1% after 30 days.
expect room_today(1331, 10_000, 30) == 1000
expect days_until_over(1000, 1331, 10_000, 60) == some(31)
expect days_until_over(1000, 1331, 10_000, 30) is none
expect days_until_over(1000, 1000, 0, 365) is none
expect days_until_over(1001, 1000, 0, 365) == some(0)

test "the rate is assumed until the first feeding, and then follows the last two weeks" {
  var growth = Growth.starting(day(100))
  expect growth.fastest == 10_000
  for number in 100..103 { growth.add_feeding(day(number), 2200, 100_000) }
  expect growth.fastest == 20_000
  for number in 103..117 {
    for _ in 0..2 { growth.add_feeding(day(number), 275, 100_000) }
  }

  expect growth.fastest == 5000
}

test "feed that's recorded once a week gives the same rate as daily feed" {
  var growth = Growth.starting(day(100))
  for number in [106, 113, 120] {
    growth.add_feeding(day(number), 7 * 1650, 100_000)
    expect growth.fastest == 15_000
  }
}

test "a day without an estimate is left out, unless it was fed while there was one" {
  var growth = Growth.starting(day(100))
  growth.add_feeding(day(100), 2200, 100_000)

  // Day 101 has an estimate and no feed, so it counts as no growth.
  growth = growth.with_estimate(false, day(102)).with_estimate(true, day(150))
  fed_on = each(150, 151)
  growth.add_feeding(day(fed_on), 1100, 100_000)
  expect growth.fastest == (20_000 + 10_000) / 3

  growth = growth.with_estimate(false, day(fed_on)).with_estimate(true, day(fed_on))
  growth.add_feeding(day(fed_on + 1), 1100, 100_000)
  expect growth.fastest == (20_000 + 10_000 + 10_000) / 4
}

test "an absurd feeding gives the highest rate" {
  var growth = Growth.starting(day(0))
  for _ in 0..20 { growth.add_feeding(day(50), 1_000_000_000_000, 1) }
  expect growth.fastest == 100_000
}

// Each pen is saved after every entry, and these have up to 2^60 sides.
test "pens that are mixed every day keep one pace for each age, and another if it's not yet fed" (
  seed: u32,
) {
  var rng = random.new(seed), pens = List.filled_by(8, _ => Growth.starting(day(0)))
  for number in 0..60 {
    for at in 0..pens.size {
      pens[at].add_feeding(day(number), 100 * rng.below(40), 100_000)
      expect pens[at].paces.size <= window_days
      pens[at] = pens[at].joined(pens[rng.below(pens.size)]).joined(Growth.starting(day(number)))
      expect pens[at].paces.size <= 2 * window_days
    }
  }
}

// ## In the pens

test "moved fish keep their pace, and combined fish take the faster one" {
  var farm =
    farm_after([stocking(1, 1000, 100), stocking(2, 1000, 100), feed(1, 2.2), feed(2, 0.55)])
  for event in [feed(2, 0.55), sorting([(2, 3, 100), (2, 1, 100), (1, 2, 100)])] {
    _ = farm.apply(event, day(1), 0)
  }

  expect [1, 2, 3].map(pen_id => farm.stock_of(pen_id).rate()) == [20_000, 20_000, 5000]
}

test "a first fed day can't take a rate below the assumed one, and no rate outlasts its fish" {
  var farm = farm_after([stocking(1, 1000, 100), feed(1, 0.55)])
  expect farm.stock_of(1).rate() == 10_000
  _ = farm.apply(feed(1, 5), day(0), 3)
  for event in [feed(1, 1), last_harvest(1, 1000, 100), stocking(1, 1000, 100)] {
    _ = farm.apply(event, day(1), 4)
  }

  expect farm.stock_of(1).rate() == 10_000
}

// The rate with every recorded feeding counted.
fn plain_rate(stock: Stock) -> Int { stock.growth.fastest }

test "ten fish from a pen with no recorded feed don't wipe out a fed pen's growth" {
  var farm = farm_after([stocking(1, 10_000, 3500), stocking(2, 100, 35)])
  for number in 1..=20 { _ = farm.apply(feed(1, 38), day(number), 0) }
  for event in [sorting([(2, 1, 10)]), feed(1, 38)] { _ = farm.apply(event, day(21), 0) }
  expect plain_rate(farm.stock_of(1)) / 100 == 87

  // Without that day's feed, the ten have the assumed rate.
  expect farm.stock_of(1).rate() == 10_000
  _ = farm.apply(feed(1, 38), day(22), 0)
  expect farm.stock_of(1).rate() / 100 == 87

  for number in 23..=35 { _ = farm.apply(feed(1, 38), day(number), 0) }
  expect json.encode(farm.stock_of(1)).count("totals") == 1  // Only one pace is left to save.
}

test "after any jobs, sorted fish keep their pace" (jobs: List<Job>) {
  var farm = Farm {}
  for number, event in seasons.accepted(seasons.planned(jobs)) {
    before = copy farm
    postings = farm.apply(event, day(number), number)
    :sorting(sorted) = event else continue
    for move in sorted.moves {
      receiver = farm.stock_of(move.to_pen_id)
      if brings_estimate(move, postings) or receiver.has_run_out() {
        expect receiver.rate() >= before.stock_of(move.from_pen_id).rate()
      }
    }
  }
}

// ## Whatever fish join a pen

type Pause = Int where 0 <= it <= 16
type Round = feed_many(Few) | feed_few(Few) | restock | bring_one | join_one
type Rounds = List<(Pause, Round)> where it.size <= 30

// A million fish are in pen 1 or 3, and a hundred in pen 2. `alone` has only the million.
test "a few fish that join many never slow their forecast, however each were fed" (rounds: Rounds) {
  var alone = farm_after([stocking(1, 1_000_000, 100_000)]), home = 1, at = day(0)
  var farm = farm_after([stocking(1, 1_000_000, 100_000), stocking(2, 100, 10)])
  for id, (pause, round) in rounds {
    at += 24h * pause
    match round {
      :feed_many(few) => {
        _ = farm.apply(feed(home, units.Kg.units(few * 100_000)), at, 0)
        _ = alone.apply(feed(1, units.Kg.units(few * 100_000)), at, 0)
      }
      :feed_few(few) => _ = farm.apply(feed(2, units.Kg.units(few * 10)), at, 0)
      :restock => _ = farm.apply(stocking(home, 1, 0.1), at, id + 3)
      :bring_one => {
        faster = max(farm.stock_of(2).rate(), farm.stock_of(home).rate())
        _ = farm.apply(sorting([(2, home, 1)]), at, 0)
        expect farm.stock_of(home).rate() == faster
      }
      :join_one => {
        _ = farm.apply(sorting([(2, 4 - home, 1), (home, 4 - home, 1)], [home]), at, 0)
        home = 4 - home
      }
    }

    // The few eat up to 100 millionths of the feed, which is 10 millionths of the highest rate.
    expect farm.stock_of(home).rate() >= alone.stock_of(1).rate() - 10
  }
}

// ## However little the latest day was fed

type PenOfTwo = Int where 1 <= it <= 2
type Task = feed(PenOfTwo, Few) | restock(PenOfTwo) | send(PenOfTwo, Few) | trade
type Workdays = List<(Pause, List<Task>)> where it.size <= 20

fn Task.event(self) -> Event {
  match self {
    :feed(pen_id, few) => feed(pen_id, units.Kg.units(few * 1000))
    :restock(pen_id) => stocking(pen_id, 1000, 100)
    :send(pen_id, few) => sorting([(pen_id, 3 - pen_id, few), (pen_id, pen_id, 10)], [pen_id])
    :trade => sorting([(1, 2, 1), (2, 1, 1)], [1, 2])
  }
}

fn farm_on(journal: [(Int, Event)]) -> Farm {
  var farm = farm_after([stocking(1, 10_000, 1000), stocking(2, 5000, 500)])
  for at, (number, event) in journal { _ = farm.apply(event, day(number), at + 3) }
  farm
}

test "a rate is the higher of those with and without the feedings of the latest fed day" (
  workdays: Workdays,
) {
  var journal = List<(Int, Event)>(), today = 0, fed_on = 0, sorted_on = -1
  for (pause, tasks) in workdays {
    today += pause
    for task in tasks.first_items(4) {
      journal.push((today, task.event()))
      if task is :feed(_, _) { fed_on = today }
      if task.event() is :sorting(_) { sorted_on = today }
      farm = farm_on(journal)
      unfed = farm_on(journal.filter(((on, event)) => not (on == fed_on and event is :feed(_))))
      for pen_id in 1..=2 {
        stock = farm.stock_of(pen_id)
        higher = max(plain_rate(stock), plain_rate(unfed.stock_of(pen_id)))
        expect stock.rate() >= higher

        // Fish that came today may have brought a faster rate with them.
        if task is :feed(fed, _) and fed == pen_id and sorted_on < today {
          expect stock.rate() == higher
        }
      }
    }
  }
}

// ## Against a plain diary for each side

// Each pen is fed this many thousandths of its weight, if it's fed.
type Rations = [Few?; 3]
type Run = Int where 1 <= it <= 16

type Spare = Int where 0 <= it <= 2

type Chore =
  | job(Job)
  | feed(Rations)
  | feed_daily(Run, Rations)
  | next_day
  | wait(Run)
  | bury_all_but(PenId, Spare)
  | count_all_and(PenId, PenId, Spare)

type Chores = List<Chore> where it.size <= 40

data Trial { farm: Farm = Farm {}, diaries: Diaries = Diaries {}, day: Int = 0, entries: Int = 0 }

fn Trial.record(edit self, event: Event) {
  @entries += 1
  (after, postings) = tried(@farm, event, times.day(@day), @entries) catch _ { return }
  @diaries.follow(@farm, event, @day, postings)
  @diaries.settle(after)
  @diaries.note_who_has_no_estimate(@day)
  @farm = after
  for pen_id in 1..=3 {
    stock = @farm.stock_of(pen_id)
    expect @diaries.rate_in(pen_id) == if stock.is_empty() { none } else { Int(stock.rate()) }
  }
}

fn Trial.next_day(edit self) {
  @day += 1
  @diaries.note_who_has_no_estimate(@day)
}

fn Trial.feed(edit self, rations: Rations) {
  for at, ration in rations {
    grams = @farm.stock_of(at + 1).mg() * (ration else continue) / 1_000_000
    @record(feed(at + 1, units.Kg.units(1 + grams)))
  }
}

fn Trial.work(edit self, chore: Chore) {
  match chore {
    :job(job) => @record(job.event())
    :feed(rations) => @feed(rations)
    :feed_daily(days, rations) => for _ in 0..days {
      @next_day()
      @feed(rations)
    }
    :next_day => @next_day()
    :wait(days) => for _ in 0..days { @next_day() }
    :bury_all_but(pen_id, spare) =>
      @record(deaths(pen_id, max(@farm.stock_of(pen_id).fish() - spare, 1)))
    :count_all_and(from, to, spare) =>
      @record(counting([(from, to, max(@farm.stock_of(from).fish() + spare, 1), 1)], [from]))
  }
}

test "after any work, a pen has the highest rate that the feedings of its sides with an estimate give" (
  chores: Chores,
) {
  var trial = Trial {}
  for event in seasons.planned([]) { trial.record(event) }
  for chore in chores { trial.work(chore) }
  trial.work(:feed_daily(3, [1, 1, 1]))
}

// ## Through the routes

fn feed_daily(pen_id: Int, kg: PositiveKg, first: Moment, last: Moment) {
  var at = first
  while at <= last {
    _ = record(feed(pen_id, kg), at)
    at += 24h
  }
}

// The pen's growth in percent, and the days left in its warning.
fn forecast(pen_id: Int) -> (Percent?, Int?) {
  (shown_pen(pen_id).daily_growth_percent, Map.of_pairs(shown_warnings()).get(pen_id))
}

test "a pen keeps its warning, however many tank loads brought its fish" with scenarios {
  sortings: List<Event> = each(
    [sorting([(1, 2, 10_000)], [1])],
    [sorting(List.filled(5, (1, 2, units.PositiveFish(2000))), [1])],
    List.filled(4, sorting([(1, 2, 2000)])) + [sorting([(1, 2, 2000)], [1])],
  )

  with_farm([5000, 5000], () => {
    _ = record(stocking(1, 10_000, 2500), on("2026-03-01"))
    _ = record(stocking(2, 3000, 800), on("2026-03-01"))
    feed_daily(2, 10, on("2026-03-01"), on("2026-03-20"))
    feed_daily(1, 28, on("2026-03-01"), on("2026-03-30"))
    for event in sortings { _ = record(event, on("2026-03-30")) }

    feed_daily(2, 40, on("2026-03-31"), on("2026-04-01"))
    expect forecast(2) == (0.82, 19)
    feed_daily(2, 40, on("2026-04-02"), on("2026-04-06"))
    expect forecast(2) == (0.82, 14)
  })
}

test "new fish don't take the rate of fry whose estimate ran out long ago" with scenarios {
  run_out = each(part_harvest(1, 10_000, 72), deaths(1, 10_000))
  is_moved_in = each(false, true)
  with_farm([1500, 1500], () => {
    _ = record(stocking(1, 10_000, 50), on("2026-03-01"))
    feed_daily(1, 2.5, on("2026-03-01"), on("2026-03-10"))
    _ = record(run_out, on("2026-03-11"))
    expect forecast(1) == (3.88, none)

    _ = record(stocking(if is_moved_in { 2 } else { 1 }, 4000, 1000), on("2026-09-17"))
    if is_moved_in { _ = record(sorting([(2, 1, 4000)], [2]), on("2026-09-17")) }
    expect forecast(1) == (1.00, none)
    expect manager().get("/proposal").body == `{"moves":[],"still_crowded":[]}`
    expect manager().get("/pens/1").json_at("has_uncounted_fish") == "{is_moved_in}"
  })
}

test "uncounted fish give no rate to the pen that they join, until a count finds them"
    with scenarios {
  with_farm([1500, 1500], () => {
    _ = record(stocking(1, 10_000, 50), on("2026-03-01"))
    feed_daily(1, 2.5, on("2026-03-01"), on("2026-03-10"))
    _ = record(deaths(1, 10_000), on("2026-03-11"))
    _ = record(stocking(2, 4000, 20), on("2026-03-11"))
    _ = record(sorting([(1, 2, 500)], [1]), on("2026-03-11"))
    expect forecast(2) == (1.00, none)

    (fish, rate) = each((units.PositiveFish(4000), Percent(1.00)), (4500, 3.88))
    _ = record(counting([(2, 2, fish, 24)], [2]), on("2026-03-11"))
    expect forecast(2) == (rate, none)
  })
}

test "fish that outlasted their estimate keep their rate and their warning once they're counted"
    with scenarios {
  to = each(2, 1)
  with_farm([5000, 300], () => {
    _ = record(stocking(1, 10_000, 2000), on("2026-03-01"))
    feed_daily(1, 24, on("2026-03-01"), on("2026-03-20"))
    _ = record(part_harvest(1, 10_000, 2400), on("2026-03-20"))
    feed_daily(1, 2.8, on("2026-03-21"), on("2026-04-09"))
    _ = record(counting([(1, to, 900, 260)], [1]), on("2026-04-09"))

    for (first, last, rate, days_left) in [
      (on("2026-04-10"), on("2026-04-10"), Percent(0.96), 15),
      (on("2026-04-11"), on("2026-04-11"), Percent(0.95), 14),
      (on("2026-04-12"), on("2026-04-14"), Percent(0.94), 11),
    ] {
      feed_daily(to, 2.8, first, last)
      expect forecast(to) == (rate, if to == 2 { days_left } else { none })
    }
  })
}

test "recording the morning feed doesn't hide a warning" with scenarios {
  with_farm(() => {
    pen_id = scenes.add_pen("East", 1300)
    for event in [stocking(pen_id, 10_000, 1000), feed(pen_id, 11)] {
      _ = record(event, on("2027-02-28"))
    }

    _ = record(feed(pen_id, 2.75))
    expect manager().get("/pens/{pen_id}").json_at("daily_growth_percent") == "1.00"
    expect manager().get("/warnings").int_at("items.0.days_left") == 27
    expect manager().get("/proposal").int_at("moves.0.from_pen_id") == pen_id

    _ = record(feed(pen_id, 22))
    expect manager().get("/pens/{pen_id}").json_at("daily_growth_percent") == "1.61"
    expect manager().get("/warnings").int_at("items.0.days_left") == 15
  })
}

test "a count that's one fish beyond the estimate gives each move the uncounted fish's old rate"
    with scenarios {
  is_beyond = each(false, true)
  with_farm([1500, 1500, 1500], () => {
    _ = record(stocking(1, 10_000, 50), on("2026-03-01"))
    feed_daily(1, 2.5, on("2026-03-01"), on("2026-03-10"))
    _ = record(deaths(1, 10_000), on("2026-03-11"))
    _ = record(stocking(2, 4000, 1000), on("2026-09-17"))
    _ = record(sorting([(2, 1, 4000)], [2]), on("2026-09-17"))

    to_third: units.PositiveFish = if is_beyond { 1001 } else { 1000 }
    _ = record(counting([(1, 2, 3000, 750), (1, 3, to_third, 250)], [1]), on("2026-09-18"))
    rate: Percent = if is_beyond { 3.88 } else { 1 }
    for pen_id in 2..=3 { expect shown_pen(pen_id).daily_growth_percent == rate }
    expect shown_warnings() == if is_beyond { [(2, 21)] } else { [] }
  })
}

test "the days before the first recorded feed count as no growth, once a second day is fed"
    with scenarios {
  with_farm([3000], () => {
    _ = record(stocking(1, 10_000, 2500), on("2026-03-01"))
    _ = record(feed(1, 28), on("2026-04-10"))
    expect forecast(1) == (1.00, 18)
    _ = record(feed(1, 28), on("2026-04-11"))
    expect forecast(1) == (0.14, none)
  })
}

test "a feeding's day is its day in UTC, whatever offset it's written with" with scenarios {
  (time, rate) = each(("18:30", Percent(3)), ("19:30", 2))
  with_farm(() => {
    for event in [stocking(1, 10_000, 1000), feed(1, 22)] { _ = record(event, on("2026-03-01")) }
    body = `{"kind":"feed","pen_id":1,"kg":11.22,"at":"2026-03-01T` + time + `:00-05:00"}`
    expect manager().post("/entries", body).status() == 201
    expect shown_pen(1).kg == 1030.2 and shown_pen(1).daily_growth_percent == rate
  })
}
