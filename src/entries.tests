// Late, amended and voided entries, against a plain journal that's worked out from its start each
// time.
import json
import keys
import tasks
import server/db
import server/scenarios { Reply }
import server/test_db
import ./farm { Farm, Refusal }
import ./testing/events { counting, deaths, last_harvest, sorting, stocking }
import ./testing/replies { shown_pen }
import ./testing/scenes { add_pen, amend, manager, record, send, void, with_farm }
import ./testing/seasons { Job }
import ./testing/times { day }
import ./units { to_kg }

with scenarios, Keys, KeyChecks = scenes.fake_keys()

// With so few days, many entries have the same time.
type Day = Int where 1 <= it <= 3

data Line { id: Int, at: Moment, event: Event, is_void: Bool = false }
data Broken { id: Int, refusal: Refusal }

// The lines are in the order that they were first recorded, which the sort keeps for equal times.
fn in_order(lines: [Line]) -> List<Line> {
  lines.filter(line => not line.is_void).sorted_by(line => line.at)
}

fn farm_from(lines: [Line]) -> Farm {
  var farm = Farm {}
  for Line { id, at, event, .. } in in_order(lines) {
    _ = farm.apply(event, at, id) catch refusal { fail Broken { id, refusal } }
  }

  farm
}

// Expects the reply that these lines deserve, now that one has changed. Returns whether they stand.
fn is_accepted(reply: Reply, lines: [Line], changed_id: Int) -> Bool {
  _ = farm_from(lines) catch broken {
    expect reply.status() == 409
    if broken.id == changed_id {
      expect reply.text_at("code") == match broken.refusal {
        :pen_is_empty(_) => "pen_is_empty"
        :too_few_fish(_) => "too_few_fish"
        :too_many_groups(_) => "too_many_groups"
        :too_heavy(_) => "too_heavy"
      }
    } else {
      expect reply.text_at("error").starts_with("That would break entry {broken.id}.")
    }

    return false
  }

  expect reply.status() is 200 | 201
  true
}

// `earlier` has what the lines said before each change.
data Journal { lines: List<Line> = [], earlier: List<Line> = [] }

const id_to_come = 1_000_000

fn Journal.add(edit self, at: Moment, event: Event) {
  reply = send(event, at)
  if is_accepted(reply, @lines + [Line { id: id_to_come, at, event }], id_to_come) {
    @lines.push(Line { id: reply.int_at("id"), at, event })
  }
}

fn Journal.change(edit self, at: Size, line: Line, reply: Reply) {
  var next = copy @lines
  next[at] = line
  if is_accepted(reply, next, line.id) { @earlier.push(replace(edit @lines, next)[at]) }
}

type Pick = Int where 0 <= it <= 11

type Action = add(Day, Job) | amend(Pick, Job) | redate(Pick, Day) | void(Pick)

fn Journal.act(edit self, action: Action) {
  match action {
    :add(number, job) => @add(day(number), job.event())
    :amend(pick, job) => {
      (at, line) = @picked(pick)
      @change(at, Line { ..line, event: job.event(), is_void: false }, amend(line.id, job.event()))
    }
    :redate(pick, number) => {
      (at, line) = @picked(pick)
      redated = Line { ..line, at: day(number), is_void: false }
      @change(at, redated, amend(line.id, line.event, redated.at))
    }
    :void(pick) => {
      (at, line) = @picked(pick)
      if line.is_void {
        expect void(line.id).text_at("code") == "already_void"
      } else {
        @change(at, Line { ..line, is_void: true }, void(line.id))
      }
    }
  }
}

// Any line but the padding.
fn Journal.picked(self, pick: Pick) -> (Size, Line) {
  first = @lines.count(line => line.is_padding())
  at = first + pick % (@lines.size - first)
  (at, @lines[at])
}

// ## Padding
// Entries for a pen of their own, all at the middle time. They push the other entries of that time
// to the edge of a replay's first batch.

const padded_pen = 4
type Shortfall = Int where 0 <= it <= 6

fn Line.is_padding(self) -> Bool { @event.pen_ids() == [padded_pen] }

// These are put straight into the table, since each would replay all the others. The next entry has
// them worked out.
fn Journal.pad(edit self, shortfall: Shortfall) {
  @add(day(1), stocking(padded_pen, 1000, 10))
  event = deaths(padded_pen, 1)
  with db.Db = test_db.of_scene() {
    ids = db.execute_all<Int>("""
      insert into entry (at, event, pen_ids, recorded_by, recorded_at)
      select {day(2)}, {json.AsText(event)}, {event.pen_ids()}::bigint[], 1, now()
      from generate_series(1, {estimates.batch_size - shortfall}) returning id
      """)
    @lines += ids.map(id => Line { id, at: day(2), event })
  }
}

// ## What the server has to show

fn Journal.expect_pens(self) {
  farm = farm_from(@lines)
  shown = manager().get("/pens")
  for at in 0..padded_pen {
    lots = farm.stock_of(at + 1).lots.map(lot => {
      "\{\"group_id\":{lot.group_id},\"fish\":{lot.fish},\"kg\":{to_kg(lot.mg)}}"
    })

    expect shown.json_at("items.{at}.groups") == "[{lots.join(",")}]"
  }
}

// No replay has changed what was recorded, and no change has lost what an entry said before.
fn Journal.expect_entries(self) {
  for line in @lines.filter(line => not line.is_padding()) {
    shown = manager().get("/entries/{line.id}")
    expect json.decode<Event>(shown.body) == line.event
    expect (shown.text_at("at"), shown.json_at("is_void")) == ("{line.at}", "{line.is_void}")
    expect json.decode<List<Revision>>(shown.json_at("earlier"))
        .map(was => (was.at, was.event.value, was.is_void))
      == @earlier.filter(was => was.id == line.id).map(was => (was.at, was.event, was.is_void))
  }
}

// All the figures that don't depend on the padding.
fn figures(lines: [Line]) -> List<Text> {
  groups = lines.filter(line => not line.is_padding()).map(line => "/groups/{line.id}")
  paths = ["/pens/1", "/pens/2", "/pens/3", "/hatcheries/comparison"] + groups
  paths.map(path => manager().get(path).body)
}

type Actions = List<Action> where it.size <= 14

test "any mix of late, amended and voided entries gives the figures of that journal in order" (
  actions: Actions,
  shortfall: Shortfall?,
) {
  var journal = Journal {}, out_of_order = List<Text>()
  with_farm(() => {
    _ = add_pen("Padding")
    if shortfall is some(count) { journal.pad(count) }
    for event in seasons.planned([]) { journal.add(day(1), event) }
    for action in actions {
      journal.act(action)
      journal.expect_pens()
    }

    // The third pen keeps its fish, so some groups are corrected and others aren't.
    for pen_id in 1..=2 { journal.add(day(4), last_harvest(pen_id, 25, 1)) }
    journal.expect_entries()
    out_of_order = figures(journal.lines)
  })

  with_farm(() => {
    for line in in_order(journal.lines).filter(line => not line.is_padding()) {
      // The figures name groups by id, so each entry gets the one that it had.
      with db.Db = test_db.of_scene() {
        _ = db.execute_one<Int>("select setval('entry_id_seq', {line.id}, false)")
      }

      expect record(line.event, line.at) == line.id
    }

    expect figures(journal.lines) == out_of_order
  })
}

test "entries of one time count in the order recorded, wherever the edge of a batch falls" {
  with_farm(() => {
    _ = add_pen("Padding")
    var journal = Journal {}
    journal.pad(each(0..=5))
    for event in [
      stocking(1, 100, 1),
      sorting([(1, 2, 30)]),
      stocking(2, 50, 1),
      deaths(2, 7),
      sorting([(2, 3, 1)], [2]),
    ] {
      journal.add(day(2), event)
    }

    journal.expect_pens()
    expect [1, 2, 3].map(pen_id => shown_pen(pen_id).fish) == [70, 0, 73]
  })
}

test "late entries and changes that race all count, and a reader never sees half a replay" {
  with_farm(() => {
    stocked = record(stocking(1, 1000, 50), day(1))
    slip = record(deaths(1, 200), day(1))
    _ = record(sorting([(1, 2, 1), (1, 3, 1)], [1]), day(3))
    replies = simulate(only: [], () => tasks.map_index(6, i => match i {
      0 => amend(stocked, stocking(1, 2000, 100))
      1 => void(slip)
      2 => send(deaths(1, 10), day(2))
      else => manager().get("/pens")
    }))

    expect replies.map(reply => reply.status()) == [200, 200, 201, 200, 200, 200]
    for shown in replies[3..] {
      halves = [1, 2].map(at => shown.int_at("items.{at}.fish"))
      expect halves[0] == halves[1]
        and [800, 790, 1000, 990, 1800, 1790, 2000, 1990].has(halves.sum())
    }

    expect [1, 2, 3].map(pen_id => shown_pen(pen_id).fish) == [0, 995, 995]
  })
}

test "a sorting that an earlier build stored reads as it did, and can be amended or voided" {
  with_farm(() => {
    _ = record(stocking(1, 1000, 500), day(0))
    stored = `{"kind":"sorting","moves":[{"from_pen_id":1,"to_pen_id":2,"fish":300}],"empties":[]}`
    with db.Db = test_db.of_scene() {
      _ = db.execute("""
        insert into entry (at, event, pen_ids, recorded_by, recorded_at)
        values ('2026-02-01', {stored}::text::jsonb, array[1, 2], 1, now())
        """)
    }

    read = manager().get("/entries/2")
    expect stored.contains(read.json_at("moves")) and not read.contains("counted")
    if each(false, true) {
      expect amend(2, counting([(1, 2, 280, 150)])).status() == 200
        and shown_pen(2).fish_and_kg() == (280, 150)
    }

    expect void(2).status() == 200 and shown_pen(1).fish_and_kg() == (1000, 500)
  })
}
