// Growth rates, against a plain diary for each side that has joined a pen. A diary keeps every day,
// and is never merged with another.
import ./event { Event, Sorting }
import ./events { feed }
import ./farm { Farm }
import ./seasons { Few, Job, PenId }
import ./units { to_mg }

data Side {
  stocked_on: Int,
  gains: Map<Int, Int> = Map(),  // In millionths, for each day that it was fed.
  held: Int = 0,                 // Its rate without the latest fed day.
}

fn Side.rate(self) -> Int {
  last = @gains.keys().max() else return 10_000
  var days = List<Int>()
  for day in @stocked_on..=last { days.push(day) }
  window = days.last_items(14)
  min(window.sum(day => @gains.get(day) else 0) / window.size, 100_000)
}

data Diaries { pens: Map<Int, List<Side>> = Map() }

fn Diaries.sides_in(self, pen_id: Int) -> List<Side> { @pens.get(pen_id) else [] }

fn Diaries.rate_in(self, pen_id: Int) -> Int? {
  @sides_in(pen_id).map(side => max(side.rate(), side.held)).max()
}

fn Diaries.add(edit self, pen_id: Int, side: Side) {
  @pens.get_or_insert(pen_id, []).push_unique(side)
}

fn Diaries.feed(edit self, pen_id: Int, day: Int, millionths: Int) {
  is_new_day = not @sides_in(pen_id).any(side => side.gains.has(day))
  for edit side in @pens[pen_id] {
    if is_new_day { side.held = 0 }
    if not side.gains.has(day) { side.held = max(side.held, side.rate()) }
    side.gains.get_or_insert(day, 0) += millionths
  }
}

fn Diaries.sort(edit self, sorted: Sorting) {
  arrivals = sorted.moves.map(move => (move.to_pen_id, @sides_in(move.from_pen_id)))
  for pen_id in sorted.empties { @pens[pen_id] = [] }
  for (pen_id, sides) in arrivals {
    for side in sides { @add(pen_id, side) }
  }
}

fn Diaries.follow(edit self, before: Farm, event: Event, day: Int) {
  match event {
    :stocking(new) => @add(new.pen_id, Side { stocked_on: day })
    :feed(fed) => {
      mg = before.stock_of(fed.pen_id).mg()
      if mg > 0 {
        @feed(fed.pen_id, day, to_mg(fed.kg) * 10 / 11 * 1_000_000 / mg)
      }
    }
    :harvest(taken) => if taken.empties_pen { @pens[taken.pen_id] = [] }
    :sorting(sorted) => @sort(sorted)
    :deaths(_) | :sample(_) => {}
  }
}

// Each pen is fed this many thousandths of its weight, if it's fed.
type Rations = [Few?; 3]
type Run = Int where 1 <= it <= 16

type Chore = job(Job) | feed(Rations) | feed_daily(Run, Rations) | next_day | wait(Run)
type Chores = List<Chore> where it.size <= 40

data Trial { farm: Farm = Farm {}, diaries: Diaries = Diaries {}, day: Int = 0, entries: Int = 0 }

fn Trial.record(edit self, event: Event) {
  @entries += 1
  var after = copy @farm
  _ = after.apply(event, Moment.epoch() + 24h * @day, @entries) catch _ { return }
  @diaries.follow(@farm, event, @day)
  @farm = after
  for pen_id in 1..=3 {
    stock = @farm.stock_of(pen_id)
    expect @diaries.rate_in(pen_id) == if stock.is_empty() { none } else { Int(stock.rate()) }
  }
}

fn Trial.feed(edit self, rations: Rations) {
  for at, ration in rations {
    grams = @farm.stock_of(at + 1).mg() * (ration else continue) / 1_000_000
    @record(feed(at + 1, units.Kg.units(1 + grams)))
  }
}

fn Trial.work(edit self, chore: Chore) {
  match chore {
    :job(job) => @record(job.event())
    :feed(rations) => @feed(rations)
    :feed_daily(days, rations) => for _ in 0..days {
      @day += 1
      @feed(rations)
    }
    :next_day => @day += 1
    :wait(days) => @day += days
  }
}

test "after any work, a pen has the highest rate that any of its sides' own feedings give" (
  chores: Chores,
) {
  var trial = Trial {}
  for event in seasons.planned([]) { trial.record(event) }
  for chore in chores { trial.work(chore) }
  trial.work(:feed_daily(3, [1, 1, 1]))
}
