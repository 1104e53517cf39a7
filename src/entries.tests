// Recording, amending and voiding entries.
import json
import keys
import tasks
import server/db
import server/scenarios { Reply }
import server/test_db
import ./farm { Farm, Refusal }
import ./testing/events { counting, deaths, last_harvest, sorting, stocking }
import ./testing/replies { shown_pen }
import ./testing/scenes { add_hand, add_pen, amend, entry, manager, record, send, void, with_farm }
import ./testing/seasons { Job }
import ./testing/times { day, on }
import ./units { to_kg }

with scenarios, Keys, KeyChecks = scenes.fake_keys()

test "an entry that makes no sense is refused, and leaves nothing behind" {
  with_farm(() => {
    expect send(deaths(1, 1)).text_at("code") == "pen_is_empty"
    expect send(deaths(9, 1)).text_at("code") == "no_such_pen"
    expect send(stocking(1, 10, 1, hatchery_id: 9)).text_at("code") == "no_such_hatchery"
    for date in ["2027-03-02", "1969-12-31"] {
      expect send(stocking(1, 10, 1), on(date)).text_at("code") == "bad_time"
    }

    for body in [
      `{"kind":"deaths","pen_id":1,"fish":1.5}`,
      `{"kind":"deaths","pen_id":1,"fish":-1}`,
      `{"kind":"deaths","pen_id":1,"fish":1,"when":"2027-01-01T00:00:00Z"}`,
      `{"kind":"stocking","pen_id":1,"hatchery_id":1,"fish":10,"kg":5000}`,
      `{"kind":"harvest","pen_id":1,"fish":10,"kg":5}`,
    ] {
      expect manager().post("/entries", body).status() == 400
    }

    expect manager().get("/entries").int_at("items.size") == 0
  })
}

test "entries that are sent at once all count, and only one of them can empty a pen" {
  with_farm(() => {
    _ = record(stocking(1, 1000, 50))
    _ = tasks.map_index(6, i => record(deaths(1, 10)))
    expect shown_pen(1).fish == 940
    statuses = tasks.map_index(3, i => send(last_harvest(1, 900, 90)).status())
    expect statuses.sorted() == [201, 409, 409]
  })
}

test "a retry doesn't count deaths twice, even if a reply is lost" {
  with_farm(() => {
    _ = record(stocking(1, 1000, 50))
    ann = add_hand("ann").with_header("idempotency-key", "k")
    _ = simulate(only: [:lost_reply], () => ann.post("/entries", entry(deaths(1, 10))))
    expect ann.post("/entries", entry(deaths(1, 10))).status() == 201
    expect shown_pen(1).fish == 990
  })
}

test "a manager amends a slip, and what the entry said before is kept" {
  with_farm(() => {
    id = record(stocking(1, 100, 50), on("2027-01-01"))
    _ = record(sorting([(1, 2, 1), (1, 3, 1)], [1]), on("2027-02-01"))
    expect amend(id, stocking(1, 1000, 50)).text_at("at") == "2027-01-01T08:00:00.000Z"
    expect shown_pen(2).fish == 500 and shown_pen(3).fish == 500

    shown = add_hand("ann").get("/entries/{id}")
    expect (shown.int_at("fish"), shown.int_at("earlier.0.event.fish")) == (1000, 100)
    expect shown.text_at("earlier.0.reason") == "a slip"
    expect amend(id, stocking(1, 1000, 50), on("2027-02-02")).text_at("code") == "breaks_entry"
    expect amend(99, deaths(1, 1)).status() == 404
  })
}

test "a void entry counts for nothing, unless later ones depend on it" {
  with_farm(() => {
    (stocked, died) = (record(stocking(1, 1000, 50)), record(deaths(1, 500)))
    ann = add_hand("ann")
    expect ann.post("/entries/{died}/void", `{"reason":"oops"}`).status() == 403
    expect ann.put("/entries/{died}", `{"reason":"oops","kind":"feed","pen_id":1,"kg":1}`).status()
      == 403
    expect void(stocked).text_at("code") == "breaks_entry"
    expect void(died).json_at("is_void") == "true" and shown_pen(1).fish == 1000
    expect void(died).text_at("code") == "already_void"
    expect amend(died, deaths(1, 5)).status() == 200 and shown_pen(1).fish == 995
  })
}

test "the database refuses to overwrite or delete what was recorded" {
  with_farm(() => {
    _ = record(stocking(1, 1000, 50))
    expect void(record(deaths(1, 5))).status() == 200
    with db.Db = test_db.of_scene() {
      expect db.execute(
        "update entry set event = jsonb_set(event, '\{fish}', '7') where id = 1"
      ) fails _
      expect db.execute("update entry set revisions = 1 where id = 1") fails _
      expect db.execute("update revision set reason = ''") fails _
      expect db.execute("delete from revision") fails _
      expect db.execute(
        "with gone as (delete from posting), too as (delete from pen_state) delete from entry where id = 1"
      ) fails _
      expect db.execute("update pen set name = 'East' where id = 1") == 1
    }
  })
}

test "a sorting that an earlier build stored reads as it did, and can be amended or voided" {
  with_farm(() => {
    _ = record(stocking(1, 1000, 500), day(0))
    stored = `{"kind":"sorting","moves":[{"from_pen_id":1,"to_pen_id":2,"fish":300}],"empties":[]}`
    with db.Db = test_db.of_scene() {
      _ = db.execute("""
        insert into entry (at, event, pen_ids, recorded_by, recorded_at)
        values ('2026-02-01', {stored}::text::jsonb, array[1, 2], 1, now())
        """)
    }

    read = manager().get("/entries/2")
    expect stored.contains(read.json_at("moves")) and not read.contains("counted")
    if each(false, true) {
      expect amend(2, counting([(1, 2, 280, 150)])).status() == 200
        and shown_pen(2).fish_and_kg() == (280, 150)
    }

    expect void(2).status() == 200 and shown_pen(1).fish_and_kg() == (1000, 500)
  })
}

// ## Against a plain journal
// It's worked out from its start after each late, amended or voided entry.

// With so few days, many entries have the same time.
type Day = Int where 1 <= it <= 3

data Line { id: Int, at: Moment, event: Event, is_void: Bool = false }
data Broken { id: Int, refusal: Refusal }

// The lines are in the order that they were first recorded, which the sort keeps for equal times.
fn in_order(lines: [Line]) -> List<Line> {
  lines.filter(line => not line.is_void).sorted_by(line => line.at)
}

fn farm_from(lines: [Line]) -> Farm {
  var farm = Farm {}
  for Line { id, at, event, .. } in in_order(lines) {
    _ = farm.apply(event, at, id) catch refusal { fail Broken { id, refusal } }
  }

  farm
}

// Expects the reply that these lines deserve, now that one has changed. Returns whether they stand.
fn is_accepted(reply: Reply, lines: [Line], changed_id: Int) -> Bool {
  _ = farm_from(lines) catch broken {
    expect reply.status() == 409
    if broken.id == changed_id {
      expect reply.text_at("code") == match broken.refusal {
        :pen_is_empty(_) => "pen_is_empty"
        :too_few_fish(_) => "too_few_fish"
        :too_many_groups(_) => "too_many_groups"
        :too_heavy(_) => "too_heavy"
      }
    } else {
      expect reply.text_at("error").starts_with("That would break entry {broken.id}.")
    }

    return false
  }

  expect reply.status() is 200 | 201
  true
}

// `earlier` has what the lines said before each change.
data Journal { lines: List<Line> = [], earlier: List<Line> = [] }

const id_to_come = 1_000_000

fn Journal.add(edit self, at: Moment, event: Event) {
  reply = send(event, at)
  if is_accepted(reply, @lines + [Line { id: id_to_come, at, event }], id_to_come) {
    @lines.push(Line { id: reply.int_at("id"), at, event })
  }
}

fn Journal.change(edit self, at: Size, line: Line, reply: Reply) {
  var next = copy @lines
  next[at] = line
  if is_accepted(reply, next, line.id) { @earlier.push(replace(edit @lines, next)[at]) }
}

type Pick = Int where 0 <= it <= 11

type Action = add(Day, Job) | amend(Pick, Job) | redate(Pick, Day) | void(Pick)

fn Journal.act(edit self, action: Action) {
  match action {
    :add(number, job) => @add(day(number), job.event())
    :amend(pick, job) => {
      (at, line) = @picked(pick)
      @change(at, Line { ..line, event: job.event(), is_void: false }, amend(line.id, job.event()))
    }
    :redate(pick, number) => {
      (at, line) = @picked(pick)
      redated = Line { ..line, at: day(number), is_void: false }
      @change(at, redated, amend(line.id, line.event, redated.at))
    }
    :void(pick) => {
      (at, line) = @picked(pick)
      if line.is_void {
        expect void(line.id).text_at("code") == "already_void"
      } else {
        @change(at, Line { ..line, is_void: true }, void(line.id))
      }
    }
  }
}

// Any line but the padding.
fn Journal.picked(self, pick: Pick) -> (Size, Line) {
  first = @lines.count(line => line.is_padding())
  at = first + pick % (@lines.size - first)
  (at, @lines[at])
}

// ## Padding
// Entries for a pen of their own, all at the middle time. They push the other entries of that time
// to the edge of a replay's first batch.

const padded_pen = 4
type Shortfall = Int where 0 <= it <= 6

fn Line.is_padding(self) -> Bool { @event.pen_ids() == [padded_pen] }

// These are put straight into the table, since each would replay all the others. The next entry has
// them worked out.
fn Journal.pad(edit self, shortfall: Shortfall) {
  @add(day(1), stocking(padded_pen, 1000, 10))
  event = deaths(padded_pen, 1)
  with db.Db = test_db.of_scene() {
    ids = db.execute_all<Int>("""
      insert into entry (at, event, pen_ids, recorded_by, recorded_at)
      select {day(2)}, {json.AsText(event)}, {event.pen_ids()}::bigint[], 1, now()
      from generate_series(1, {estimates.batch_size - shortfall}) returning id
      """)
    @lines += ids.map(id => Line { id, at: day(2), event })
  }
}

// ## What the server has to show

fn Journal.expect_pens(self) {
  farm = farm_from(@lines)
  shown = manager().get("/pens")
  for at in 0..padded_pen {
    lots = farm.stock_of(at + 1).lots.map(lot => {
      "\{\"group_id\":{lot.group_id},\"fish\":{lot.fish},\"kg\":{to_kg(lot.mg)}}"
    })

    expect shown.json_at("items.{at}.groups") == "[{lots.join(",")}]"
  }
}

// No replay has changed what was recorded, and no change has lost what an entry said before.
fn Journal.expect_entries(self) {
  for line in @lines.filter(line => not line.is_padding()) {
    shown = manager().get("/entries/{line.id}")
    expect json.decode<Event>(shown.body) == line.event
    expect (shown.text_at("at"), shown.json_at("is_void")) == ("{line.at}", "{line.is_void}")
    expect json.decode<List<Revision>>(shown.json_at("earlier"))
        .map(was => (was.at, was.event.value, was.is_void))
      == @earlier.filter(was => was.id == line.id).map(was => (was.at, was.event, was.is_void))
  }
}

// All the figures that don't depend on the padding.
fn figures(lines: [Line]) -> List<Text> {
  groups = lines.filter(line => not line.is_padding()).map(line => "/groups/{line.id}")
  paths = ["/pens/1", "/pens/2", "/pens/3", "/hatcheries/comparison"] + groups
  paths.map(path => manager().get(path).body)
}

type Actions = List<Action> where it.size <= 14

test "any mix of late, amended and voided entries gives the figures of that journal in order" (
  actions: Actions,
  shortfall: Shortfall?,
) {
  var journal = Journal {}, out_of_order = List<Text>()
  with_farm(() => {
    _ = add_pen("Padding")
    if shortfall is some(count) { journal.pad(count) }
    for event in seasons.planned([]) { journal.add(day(1), event) }
    for action in actions {
      journal.act(action)
      journal.expect_pens()
    }

    // The third pen keeps its fish, so some groups are corrected and others aren't.
    for pen_id in 1..=2 { journal.add(day(4), last_harvest(pen_id, 25, 1)) }
    journal.expect_entries()
    out_of_order = figures(journal.lines)
  })

  with_farm(() => {
    for line in in_order(journal.lines).filter(line => not line.is_padding()) {
      // The figures name groups by id, so each entry gets the one that it had.
      with db.Db = test_db.of_scene() {
        _ = db.execute_one<Int>("select setval('entry_id_seq', {line.id}, false)")
      }

      expect record(line.event, line.at) == line.id
    }

    expect figures(journal.lines) == out_of_order
  })
}

test "entries of one time count in the order recorded, wherever the edge of a batch falls" {
  with_farm(() => {
    _ = add_pen("Padding")
    var journal = Journal {}
    journal.pad(each(0..=5))
    for event in [
      stocking(1, 100, 1),
      sorting([(1, 2, 30)]),
      stocking(2, 50, 1),
      deaths(2, 7),
      sorting([(2, 3, 1)], [2]),
    ] {
      journal.add(day(2), event)
    }

    journal.expect_pens()
    expect [1, 2, 3].map(pen_id => shown_pen(pen_id).fish) == [70, 0, 73]
  })
}

test "late entries and changes that race all count, and a reader never sees half a replay" {
  with_farm(() => {
    stocked = record(stocking(1, 1000, 50), day(1))
    slip = record(deaths(1, 200), day(1))
    _ = record(sorting([(1, 2, 1), (1, 3, 1)], [1]), day(3))
    replies = simulate(only: [], () => tasks.map_index(6, i => match i {
      0 => amend(stocked, stocking(1, 2000, 100))
      1 => void(slip)
      2 => send(deaths(1, 10), day(2))
      else => manager().get("/pens")
    }))

    expect replies.map(reply => reply.status()) == [200, 200, 201, 200, 200, 200]
    for shown in replies[3..] {
      halves = [1, 2].map(at => shown.int_at("items.{at}.fish"))
      expect halves[0] == halves[1]
        and [800, 790, 1000, 990, 1800, 1790, 2000, 1990].has(halves.sum())
    }

    expect [1, 2, 3].map(pen_id => shown_pen(pen_id).fish) == [0, 995, 995]
  })
}
