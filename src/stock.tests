import ./event { Event, Sorting }
import ./farm { Farm, Posting }
import ./testing/events { counted_from, counting, deaths, feed, stocking }
import ./testing/farms { tried }
import ./testing/seasons { Job, PenId }
import ./testing/times { day }
import ./units { to_mg }

test "a pen that an earlier build saved keeps its figures, and goes on from them" {
  saved = json.decode<Stock>(
    `{"lots":[{"group_id":1,"fish":10000,"mg":1012500000}],"phase":0,"pace":{"stocked_on":0,`
      + `"gains":[{"day":0,"millionths":10000},{"day":1,"millionths":2475}]}}`
  )
  expect (saved.fish(), saved.rate(), saved.has_uncounted_fish()) == (10_000, 6237, false)

  var farm = Farm { pens: Map.of_pairs([(1, saved)]) }
  _ = farm.apply(feed(1, 1), day(2), 4)
  expect farm.stock_of(1).rate() == 6237
}

test "both paces and the floor that an earlier build saved still count" {
  saved = json.decode<Stock>(
    `{"lots":[{"group_id":1,"fish":10000,"mg":1000000000}],"phase":0,`
      + `"pace":{"stocked_on":0,"gains":[{"day":9,"millionths":20000},{"day":20,"millionths":8000}]},`
      + `"other_pace":{"stocked_on":18,"gains":[{"day":19,"millionths":30000}]},`
      + `"floor":{"day":20,"rate":17000}}`
  )
  expect saved.rate() == 17_000

  // Without the latest day's 1%, the other side has 3% in two days, and then 4% in four.
  var farm = Farm { pens: Map.of_pairs([(1, saved)]) }
  for (number, rate) in [(21, 15_000), (22, 10_000)] {
    _ = farm.apply(feed(1, 11), day(number), number)
    expect farm.stock_of(1).rate() == rate
  }
}

test "a pen that an earlier build saved with no estimate keeps its rate for its own fish alone" {
  saved = json.decode<Stock>(
    `{"lots":[{"group_id":1,"fish":0,"mg":0}],"phase":0,`
      + `"pace":{"stocked_on":0,"gains":[{"day":0,"millionths":40000}]}}`
  )
  expect saved.rate() == 40_000

  var farm = Farm { pens: Map.of_pairs([(1, saved)]) }
  _ = farm.apply(counting([(1, 2, 100, 100)]), day(30), 3)
  for number in 31..=32 { _ = farm.apply(feed(2, 1.1), day(number), number) }

  expect farm.stock_of(2).rate() == (40_000 + 10_000) / 2

  _ = farm.apply(stocking(1, 4000, 1000), day(33), 33)
  expect farm.stock_of(1).rate() == 10_000
}

// ## Uncounted fish, against a plain record of where NOTES.md says that they are

// The fish of one group that outlasted one estimate, and the pens that they may now be in.
data Stragglers { group_id: Int, part: Int, pen_ids: List<Int> }

data Watch { all: List<Stragglers> = [] }

fn Watch.in_pen(self, pen_id: Int) -> List<Stragglers> {
  @all.filter(few => few.pen_ids.has(pen_id))
}

fn Watch.end_in(edit self, pen_id: Int) {
  for edit few in @all { few.pen_ids.retain(other => other != pen_id) }
}

fn Watch.follow(edit self, before: Farm, event: Event) {
  match event {
    :stocking(new) => if before.stock_of(new.pen_id).fish() == 0 { @end_in(new.pen_id) }
    :harvest(taken) => if taken.empties_pen { @end_in(taken.pen_id) }
    :sorting(sorted) => {
      for pen_id in event.pen_ids()
          .filter(id => before.stock_of(id).fish() <= counted_from(id, sorted)) {
        for lot in before.stock_of(pen_id).lots {
          @all.push(Stragglers { group_id: lot.group_id, part: lot.part().fish, pen_ids: [pen_id] })
        }
      }

      for edit few in @all {
        few.pen_ids = Set.of(few.pen_ids.flat_map(pen_id => ends_of(sorted, pen_id))).keys()
      }
    }
    :feed(_) | :deaths(_) | :sample(_) => {}
  }
}

fn ends_of(sorted: Sorting, pen_id: Int) -> List<Int> {
  if not sorted.empties.has(pen_id) { return [pen_id] }
  if sorted.is_counted() { return [] }
  sorted.moves.filter(move => move.from_pen_id == pen_id).map(move => move.to_pen_id)
}

// Checks a count of `fish` from `stock`, which weighed `mg` if it was a harvest.
fn expect_credit(stock: Stock, stragglers: [Stragglers], fish: Int, mg: Int?, postings: [Posting]) {
  beyond = fish - stock.fish()
  if beyond <= 0 or stragglers.is_empty() { return }
  whole = stragglers.sum(few => few.part)
  for lot in stock.lots {
    own = postings.filter(posting => posting.group_id == lot.group_id)
    extra = own.sum(posting => posting.fish) - lot.fish
    part = stragglers.filter(few => few.group_id == lot.group_id).sum(few => few.part)
    expect (extra * whole - beyond * part).abs() < whole

    // The extra fish have the mean weight, and the rest of it goes by the estimated weights.
    mean_mg = F64(mg else continue) / F64(fish)
    by_weight = if lot.fish == 0 { 0.0 } else { F64(stock.fish() * lot.mg) / F64(stock.mg()) }
    expect (F64(own.sum(posting => posting.mg)) - mean_mg * (F64(extra) + by_weight)).abs() < 3.0
  }
}

// Drawn jobs seldom use up two estimates, so a turn may begin with deaths that do.
data Turn { used_up: PenId?, job: Job }

test "after any jobs, fish that outlast an estimate are where they were put, and get their credit" (
  turns: List<Turn>,
) {
  var farm = Farm {}, watch = Watch {}, entry_id = 0
  first: List<Job> = [:stock(1, 10), :stock(1, 3), :stock(2, 20), :sort(1, 3, 3, 5, 9, false)]
  for turn in first.map(job => Turn { used_up: none, job }) + turns {
    var planned: List<Event> = [turn.job.event()]
    if turn.used_up is some(pen_id) {
      planned.insert(0, deaths(pen_id, farm.stock_of(pen_id).fish() + 7))
    }

    for event in planned {
      entry_id += 1
      (after, postings) = tried(farm, event, day(0), entry_id) catch _ { continue }
      (stock, stragglers) = (farm.stock_of(event.pen_ids()[0]), watch.in_pen(event.pen_ids()[0]))
      if event is :deaths(dead) { expect_credit(stock, stragglers, dead.fish, none, postings) }
      if event is :harvest(taken) {
        expect_credit(stock, stragglers, taken.fish, to_mg(taken.kg), postings)
      }

      if event is :sorting(sorted) {
        for pen_id in event.pen_ids() {
          moved = postings.filter(posting => posting.pen_id == pen_id)
          fish = counted_from(pen_id, sorted)
          expect_credit(farm.stock_of(pen_id), watch.in_pen(pen_id), fish, none, moved)
        }
      }

      watch.follow(farm, event)
      farm = after
      for pen_id in 1..=3 { expect_shown(farm.stock_of(pen_id), watch.in_pen(pen_id)) }
    }
  }
}

fn expect_shown(stock: Stock, stragglers: [Stragglers]) {
  expect stragglers.all(few => stock.has_group(few.group_id))
  if stock.fish() > 0 {
    expect stock.has_uncounted_fish() == not stragglers.is_empty()
  }
}
