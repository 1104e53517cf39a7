import sim
import tasks
import ./farm { Farm }
import ./testing/events { counting, deaths, last_harvest, part_harvest, sorting, stocking }
import ./testing/farms { farm_after, stays_after }
import ./testing/seasons { Job, season }
import ./testing/times { day }
import ./units

fn outline(stays: [Stay]) -> List<(Int, Int, Int)> {
  correct(stays).map(stay => (stay.opening, stay.correction, stay.closing))
}

test "a misjudged split is put right, and not taken for a loss in one pen and a gain in the other" {
  stays = stays_after(1, [
    (0, stocking(1, 10_000, 100)),
    (100, sorting([(1, 2, 5000), (1, 3, 5000)], empties: [1])),
    (200, last_harvest(2, 5300, 2000)),
    (200, last_harvest(3, 4500, 2000)),
  ])
  expect outline(stays) == [(10_000, -100, 9900), (5350, -50, 0), (4550, -50, 0)]
}

test "a pen that held its fish longer takes more of the loss" {
  stays = stays_after(1, [
    (0, stocking(1, 2000, 100)),
    (0, sorting([(1, 2, 1000)])),
    (100, last_harvest(1, 950, 400)),
    (300, last_harvest(2, 850, 400)),
  ])
  expect outline(stays) == [(2000, 0, 2000), (1000, -50, 0), (1000, -150, 0)]
}

test "where pens were combined, the harvest goes back to each by its estimate" {
  stays = stays_after(1, [
    (0, stocking(1, 1000, 100)),
    (0, sorting([(1, 2, 250)])),
    (0, sorting([(2, 1, 250)], empties: [2])),
    (50, deaths(1, 20)),
    (100, last_harvest(1, 900, 400)),
  ])
  expect outline(stays) == [(1000, 0, 1000), (750, 0, 750), (250, 0, 250), (1000, -80, 0)]
}

test "a surplus was there from the start, and the stocking's count stands" {
  stays = stays_after(1, [
    (0, stocking(1, 1000, 100)),
    (10, sorting([(1, 2, 500)])),
    (20, part_harvest(2, 520, 200)),
    (30, last_harvest(2, 10, 4)),
    (30, last_harvest(1, 505, 200)),
  ])
  expect outline(stays) == [(1000, 35, 1035), (505, 0, 0), (530, 0, 0)]
}

test "a group can be lost whole, even in no time at all" {
  stays = stays_after(1, [
    (0, stocking(1, 7, 1)),
    (0, sorting([(1, 2, 3)])),
    (0, last_harvest(1, 0, 0)),
    (0, last_harvest(2, 0, 0)),
  ])
  expect outline(stays) == [(7, -2, 5), (3, -3, 0), (2, -2, 0)]
}

test "a few fish that are kept long are charged no more than their estimate" {
  stays = stays_after(1, [
    (0, stocking(1, 10_000, 100)),
    (0, sorting([(1, 2, 100)])),
    (10, last_harvest(1, 4900, 60)),
    (300, last_harvest(2, 100, 40)),
  ])
  expect outline(stays) == [(10_000, -1063, 8937), (8737, -3837, 0), (200, -100, 0)]
}

test "uncounted fish are charged no loss, even where it's shared equally" {
  stays = stays_after(1, [
    (0, stocking(1, 2000, 800)),
    (0, sorting([(1, 2, 1000)])),
    (0, last_harvest(2, 400, 200)),
    (0, part_harvest(1, 1000, 500)),
    (0, sorting([(1, 3, 200)], empties: [1])),
    (0, last_harvest(3, 200, 100)),
  ])
  expect outline(stays) == [(2000, -200, 1800), (1300, -100, 200), (500, -100, 0), (200, 0, 0)]
}

test "a stay whose counted arrivals alone are too many loses what it has to" {
  stays = stays_after(1, [
    (0, stocking(1, 1000, 100)),
    (0, sorting([(1, 2, 100)])),
    (100, counting([(1, 2, 900, 90)], [1])),
    (100, last_harvest(2, 500, 50)),
  ])
  expect outline(stays) == [(1000, 400, 1400), (1350, -450, 900), (50, -50, 0), (900, -400, 0)]
}

test "a stretch that took no time shares its loss equally, whatever the others took" {
  stays = stays_after(1, [
    (0, stocking(1, 1000, 100)),
    (50, counting([(1, 1, 900, 90)], [1])),
    (50, sorting([(1, 2, 400)])),
    (50, last_harvest(1, 500, 50)),
    (50, last_harvest(2, 370, 37)),
  ])
  expect outline(stays) == [(1000, -100, 900), (900, -10, 890), (510, -10, 0), (380, -10, 0)]
}

test "stays that were counted apart are one stretch once an estimated move joins them" {
  stays = stays_after(1, [
    (0, stocking(1, 1000, 100)),
    (0, counting([(1, 2, 600, 60), (1, 3, 400, 40)], [1])),
    (100, sorting([(3, 2, 1)], [3])),
    (200, last_harvest(2, 800, 80)),
  ])
  expect outline(stays) == [(1000, 0, 1000), (600, -60, 540), (400, -40, 360), (900, -100, 0)]
}

test "uncounted fish that stay put don't join two stretches when counted fish come in" {
  stays = stays_after(1, [
    (0, stocking(1, 1000, 100)),
    (100, sorting([(1, 2, 400)])),
    (100, deaths(2, 400)),
    (100, counting([(1, 2, 550, 55)], empties: [1])),
    (200, last_harvest(2, 600, 200)),
  ])

  // The 50 that outlasted pen 2's estimate show as a loss before the count, and a gain after it.
  expect outline(stays) == [(1000, -50, 950), (550, 0, 550), (400, 0, 0), (550, 50, 0)]
}

test "the most fish that a sorting can count may be kept for as long as an entry can be dated" {
  most: (Int, Int, units.PositiveFish, units.PositiveKg) = (1, 1, 10_000_000, 1000)
  stays = stays_after(1, [
    (0, stocking(1, 1000, 1)),
    (0, counting(List.filled(100, most), [1])),
    (15_000, sorting([(1, 1, 1)], [1])),
    (20_000, last_harvest(1, 0, 0)),
  ])
  expect correct(stays).map(stay => stay.correction) == [999_999_000, -750_000_000, -250_000_000]
}

test "a history of 200,000 stays is corrected in a fraction of a request's time" {
  first = stays_after(1, [(0, stocking(1, 1000, 1)), (1, last_harvest(1, 0, 0))])[0]
  later =
    List.filled_by(200_000, at => Stay { ..first, sources: [Source { stay: at, fish: 1000 }] })
  stays = [first] + later
  expect tasks.isolated(limits: tasks.Limits { cpu: :total(3s) }, () => correct(stays).size)
    == 200_001
}

test "tracing and correcting keep up with a group, however its 50,000 moves are spread" {
  set_time_limit(120s)
  pens = each(1, 10, 100)
  pen_ids = List.filled_by(pens, at => Int(at))
  round = sorting(pen_ids.map(pen_id => (pen_id, (pen_id + 1) % pens, units.PositiveFish(1))))
  split = sorting(pen_ids.map(pen_id => (0, pen_id, units.PositiveFish(1))), [0])
  work = [stocking(0, 10_000, 100), split]
    + List.filled(50_000 / pens, round)
    + pen_ids.map(pen_id => last_harvest(pen_id, 90, 9))

  corrected = tasks.isolated(limits: tasks.Limits { cpu: :total(3s) }, () => {
    correct(stays_after(1, work.map(happened => (0, happened)))).sum(stay => stay.correction)
  })

  expect corrected == pens * 90 - 10_000
}

// ## Any farm

test "after any season, the corrected histories hold just what was counted" (jobs: List<Job>) {
  days = season(jobs)
  var stocked = 0, died = 0, harvested = 0, corrections = 0, stays = List<Stay>()
  for (number, happened) in days {
    match happened {
      :stocking(new) => {
        stocked += new.fish
        own = stays_after(number + 1, days)
        expect correct(own)[0].opening == new.fish
        corrections += correct(own).sum(stay => stay.correction)
        stays += own
      }
      :deaths(dead) => died += dead.fish
      :harvest(taken) => harvested += taken.fish
      :feed(_) | :sample(_) | :sorting(_) => {}
    }
  }

  expect stays.all(stay => stay.is_over)
  expect stays.sum(stay => stay.died) == died and stays.sum(stay => stay.harvested) == harvested
  expect stocked + corrections == died + harvested
}

test "at any point in a season, the histories agree with the pens" (jobs: List<Job>) {
  days = season(jobs)
  so_far = days[..Sim.below(days.size) + 1]
  farm = farm_after(so_far.map(((_, happened)) => happened))
  for group_id in 1..=so_far.size {
    traced = stays_after(group_id, so_far).filter(stay => not stay.is_over)
    for pen_id in 1..=3 {
      expect traced.filter(stay => stay.pen_id == pen_id).map(stay => stay.closing)
        == farm.stock_of(pen_id).lots.filter(lot => lot.group_id == group_id).map(lot => lot.fish)
    }
  }
}

test "after any season, a stay is at risk for just the fish that its pen held each day" (
  jobs: List<Job>,
) {
  days = season(jobs)
  var farm = Farm {}, fish_days = List<(Int, Int, Int, Int)>()
  for (number, happened) in days {
    _ = farm.apply(happened, day(number), number + 1)
    for pen_id, stock in farm.pens {
      for lot in stock.lots { fish_days.push((lot.group_id, pen_id, number, lot.fish)) }
    }
  }

  for group_id in 1..=days.size {
    for stay in stays_after(group_id, days) {
      held = fish_days.filter(((group, pen_id, number, _)) => {
        group == group_id and pen_id == stay.pen_id and stay.from <= day(number) < stay.until
      })

      expect stay.fish_seconds == held.sum(((_, _, _, fish)) => fish) * 86_400
    }
  }
}

// ## Against a plain version of the rules in NOTES.md

fn is_linked(earlier: Int, later: Stay) -> Bool {
  later.sources.any(source => source.stay == earlier and not source.is_counted)
}

fn stretch_around(stays: [Stay], first: Int) -> List<Int> {
  var found = [first] + List<Int>()
  for _ in stays {
    for at, stay in stays {
      if found.any(other => is_linked(other, stay) or is_linked(at, stays[other])) {
        found.push_unique(at)
      }
    }
  }

  found.sorted()
}

fn plain_charge(stays: [Stay], at: Int) -> Int {
  own = stretch_around(stays, at)
  counted = stays.flat_map(stay => stay.sources).filter(source => source.is_counted)
  out = own.sum(i => stays[i].died + stays[i].harvested)
    + counted.filter(source => own.has(source.stay)).sum(source => source.fish)
  put_in = (if own.has(0) { stays[0].opening } else { 0 })
    + own
      .flat_map(i => stays[i].sources)
      .filter(source => source.is_counted)
      .sum(source => source.fish)
  if out >= put_in { return 0 }
  due = shares.split(put_in - out, own.map(i => stays[i].fish_seconds))
  min(due[own.find(at) else panic("it's in its stretch")], stays[at].opening)
}

fn expect_plain_rules(stays: [Stay]) {
  corrected = correct(stays)
  for at, stay in stays {
    fixed = corrected[at]
    left = corrected.flat_map(later => later.sources).filter(source => source.stay == at)
    out = stay.died + stay.harvested + left.sum(source => source.fish)
    counted = stay.sources.filter(source => source.is_counted)
    least = if at == 0 { stay.opening } else { counted.sum(source => source.fish) }
    expect fixed.sources.filter(source => source.is_counted) == counted
    expect fixed.opening
      == if counted == stay.sources { least } else { max(out + plain_charge(stays, at), least) }
    expect fixed.correction == out - fixed.opening and -fixed.correction <= stay.opening
  }
}

type SomeJobs = List<Job> where it.size <= 30

test "after any season, each stretch is corrected by the rules, and every counted move stands" (
  jobs: SomeJobs,
) {
  days = season(jobs)
  var arrivals = List<(Moment, Int, Int, Int)>()
  for (number, _) in days.filter(((_, happened)) => happened is :stocking(_)) {
    stays = stays_after(number + 1, days)
    expect_plain_rules(stays)
    for at, stay in correct(stays) {
      for source in stay.sources.filter(source => source.is_counted) {
        arrivals.push((stays[at].from, stays[source.stay].pen_id, stays[at].pen_id, source.fish))
      }
    }
  }

  for (number, happened) in days {
    :sorting(sorted) = happened else continue
    for move in sorted.moves {
      route = (day(number), move.from_pen_id, move.to_pen_id)
      same =
        sorted.moves.filter(other => (other.from_pen_id, other.to_pen_id) == (route.1, route.2))
      expect arrivals.filter(((at, from, to, _)) => (at, from, to) == route).sum(came => came.3)
        == if sorted.is_counted() { same.sum(other => Int(other.fish)) } else { 0 }
    }
  }
}
