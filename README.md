# Fish Nobody Can Count

An HTTP service for one trout farm, on Postgres 14 or later. It estimates the number and weight of
the fish in each pen, warns when growth will overcrowd one, and proposes moves. Once a group (the
fish of one stocking) is fully harvested, it works the counts backward through the sortings to
correct the group's history, and compares survival and feed use by hatchery.

## Running it

    stet build
    export ADMIN_TOKEN=$(openssl rand -hex 16)
    kit/bin/with-database tmp/main &

That serves http://127.0.0.1:8080 on a development database. For your own database, set
`DATABASE_URL` and run the program by itself. `HOST` and `PORT` say where it listens, and `HOSTS`
lists the names that it answers to. Several copies can share a database.

    farm() { curl -s "127.0.0.1:8080$1" -H "Authorization: Bearer $ADMIN_TOKEN" ${2:+--json "$2"}; echo; }
    farm /hatcheries '{"name": "Clearwater"}'
    farm /pens '{"name": "North", "limit_kg": 3000}'
    farm /pens '{"name": "South", "limit_kg": 3000}'
    farm /entries '{"kind": "stocking", "at": "2026-03-01T08:00:00Z", "pen_id": 1, "hatchery_id": 1, "fish": 10000, "kg": 500}'
    farm /entries '{"kind": "sample", "at": "2026-06-09T07:00:00Z", "pen_id": 1, "fish": 50, "kg": 12.5}'
    farm /warnings     # North will be over its limit in 19 days.
    farm /proposal     # Move 5,000 fish to South.
    farm '/proposal?load=400'   # With a tank that takes 400, move 5,200 fish, which is 13 loads.
    farm /entries '{"kind": "sorting", "at": "2026-06-09T08:00:00Z", "moves": [{"from_pen_id": 1, "to_pen_id": 2, "fish": 5000}]}'
    farm /entries '{"kind": "harvest", "at": "2026-09-17T08:00:00Z", "pen_id": 1, "fish": 5300, "kg": 2650, "empties_pen": true}'
    farm /entries '{"kind": "harvest", "at": "2026-09-17T08:00:00Z", "pen_id": 2, "fish": 4500, "kg": 2250, "empties_pen": true}'
    farm /groups/1     # 200 fish went missing, and the sorting really moved 4,550.
    farm /hatcheries/comparison

A grading that goes through a fish counter is a `counted` sorting, with each move's weight:

    farm /entries '{"kind": "stocking", "at": "2026-09-18T08:00:00Z", "pen_id": 1, "hatchery_id": 1, "fish": 10000, "kg": 2500}'
    farm /entries '{"kind": "sorting", "at": "2026-10-01T08:00:00Z", "counted": true, "empties": [1], "moves": [
      {"from_pen_id": 1, "to_pen_id": 2, "fish": 3800, "kg": 1480},
      {"from_pen_id": 1, "to_pen_id": 1, "fish": 5900, "kg": 1020}]}'
    farm /pens         # North has 5,900 fish of 1,020 kg, and South has 3,800 of 1,480 kg.

## Routes
Every route but `/healthz` needs a bearer token. `ADMIN_TOKEN` is a manager's, and routes marked
(M) are for managers. Send an `idempotency-key` header to make a write safe to retry. Plain lists
come in pages, by `?limit=` and `?after=`.

| Route | What it does |
|-|-|
| `POST /accounts`, `GET /accounts` (M) | Adds `{name, role}`, where the role is `hand` or `manager`, or lists them |
| `POST /accounts/:id/token` (M) | Gives the account a new token, and ends its last one. The admin's only changes with `ADMIN_TOKEN` |
| `POST /hatcheries` (M), `GET /hatcheries` | Adds `{name}`, or lists them |
| `POST /pens`, `PUT /pens/:id/limit` (M) | Adds `{name, limit_kg}`, or sets `{limit_kg}` |
| `GET /pens`, `GET /pens/:id` | The estimated number, weight and growth, and each group's part |
| `POST /entries` | Records one of the entries below |
| `GET /entries?pen_id=`, `GET /entries/:id` | The journal, or one entry with all that it said before |
| `PUT /entries/:id`, `POST /entries/:id/void` (M) | Replaces an entry with another that also has a `reason`, or voids it with `{reason}` |
| `GET /warnings?days=30` | The pens that will be over their limits within that time, up to 365 days. The most urgent is first: the one with the fewest days left, then the one whose weight is the greatest part of its limit, and then the one that was added first |
| `GET /proposal?days=30&load=1` | `moves` that relieve them, ready to record as a sorting, and the pens that are `still_crowded`. `load` is the number of fish in one tank load, from 1 to 10,000. Each move is rounded up to whole loads, or down if that would empty its pen or not fit the receiver |
| `GET /groups`, `GET /groups/:id` | The groups, or one with each stay in a pen, as estimated and as corrected. Each item of `came_from` says whether it was `counted` |
| `GET /hatcheries/comparison` | Survival and feed conversion of each hatchery's fully harvested groups |

An entry has a `kind`, and may have an `at`, which is now if it's left out.

| `kind` | Fields |
|-|-|
| `stocking` (M) | `pen_id`, `hatchery_id`, `fish`, `kg`. The entry's id is the new group's |
| `feed` | `pen_id`, `kg` |
| `deaths` | `pen_id`, `fish` |
| `sample` | `pen_id`, and the `fish` that were weighed, with their total `kg` |
| `sorting` | `moves`, each `{from_pen_id, to_pen_id, fish}` with `kg` if those fish were weighed, and `empties`, the pens that it leaves none behind in. With `counted: true` the numbers are exact, and each move needs `kg` |
| `harvest` (M) | `pen_id`, `fish`, `kg`, `empties_pen` |

The service can hold a pen of up to 72,057,594,037 kg, or exactly 2^56 mg. An entry that would make
one heavier gets 409, with the code `too_heavy`.

An entry in the past has every later one worked out again. On a farm of 50 pens that took 2 seconds
for one that was 11 months late, so enter old records oldest first. Other entries wait meanwhile,
and get 503 after five minutes, but the other routes don't wait.

## Limits of the figures
- Nobody knows how many fish outlast a pen's estimate, so a sorting carries them as *uncounted*.
  Uncounted fish make up for their pen-mates' unseen losses before their own group gets any credit.
- The harvests show how many fish went missing, but where a loss happened is still a guess.
- A count doesn't adjust the pens that the same fish were split from earlier.
- Where counted and estimated fish of one group meet again, one stay may show a gain and another too
  large a loss.
- A counted sorting that's beyond its pen's estimate, even by one fish, gives each of its moves the
  rate of the pen's uncounted fish if that's higher, however old it is. That can bring a false
  warning.
- While fish have an estimate, a day with no recorded feed counts as no growth, so **a gap in the
  feed records can hide a warning.**
- **If a pen's feed isn't recorded and it isn't sampled, warnings and proposals go by an old
  weight.** Its fish don't grow in the estimate, and a part harvest's weight isn't used.

NOTES.md says how the estimates and corrections are made. A new build doesn't redo saved
estimates. To redo them all, amend the oldest entry that isn't void, and change nothing in it.
Corrections aren't saved, so they always follow the current rules. An older build can't read the
estimates that this one saves, so stop the older copies before you start it.

## What's proved
The proofs cover the calculations, and the numbers and weights in them are the service's estimates.
Reading a request, saving and loading the figures, and writing the reply are only tested. So is that
a calculation finishes without a crash, and that an entry other than a sorting is accepted.

### Entries
- **Stockings, feed, deaths and harvests are booked in full, whatever the estimate was.** The
  groups' parts add up to the fish and the weight that were recorded.
- **A pen's number changes by just what was stocked, died or was harvested,** apart from sortings.
  It stops at zero, and goes to zero if a harvest empties the pen. Feed and samples never change it.
- **A sample sets the mean weight** of the fish that are estimated to be in its pen.
- **An entry changes only the pens that it names.**
- **A late, amended or voided entry has the estimates redone from early enough:** from its old time
  or its new one, whichever is first. A pen's estimate also survives being written as JSON and read
  back. That the redone figures are right is only tested.

### Sortings
- **Sorting never creates or loses a fish.** Each pen ends with the fish that it keeps plus those
  that are moved to it. Each group's total stays the same, unless the sorting is counted and shows
  a pen's estimate to be wrong.
- **A counted move brings exactly its fish.** The pen that they leave falls by that many, but not
  below zero, and keeps none if it's emptied.
- **A sorting is refused if it takes fish that aren't there:** from an empty pen, or, unless it's
  counted, so many that a pen not in `empties` keeps none. The only other refusal by the estimates
  is for too many groups or too much weight in a pen.
- **Uncounted fish keep their group through a sorting,** as do fish whose pen's estimate has run
  out. They stay in their pen, or go to each pen that it's emptied into. This leaves out a pen that
  a counted sorting empties.

Only tested: the weights after a sorting, which groups each move takes, and the limits on groups and
weight. So is all else about uncounted fish, such as when they start and end, and their part of a
count.

A move's `kg` isn't always booked in full. If a sorting empties a pen without counting, the moves
are scaled to the pen's estimate, and so are their weights.

### Corrections
A *stay* is a group's time in one pen, up to its next sorting or its end there. Counted moves cut a
group's stays into *stretches*, and each stretch has its own missing fish.

- **Corrections are whole fish that add up to the harvest difference.**
- **The corrected history adds up.** It starts from the count at stocking, has each death and
  harvest once, has no negative count, and puts into each sorting just what comes out.
- **Correcting never changes a counted move.**
- **No stay loses more than it was estimated to start with.**
- **Up to that limit, a stay gets its share of its stretch's missing fish,** by its number and its
  length, to within one fish. That holds if some of its fish came or stayed put by estimate. Such a
  stay never shows a gain, and loses more only if the fish counted into it are too many by
  themselves. Any other stay, such as the first, takes whatever loss or gain makes it add up.

Only tested: tracing the history that's then corrected. That's which stay each count and move
belongs to, each stay's estimate and length, that counted moves are as they were recorded and do
cut it into stretches, and when a group is fully harvested.

### Proposals
- **A proposal never takes a receiving pen's estimated weight over its limit,** with any `load`.
  That holds if some or all of its moves are the next entry, in any order, with nothing changed or
  added.
- **Every proposed move is a whole number of loads.**
- **The moves are in order of their pens' urgency,** given each pen's days left.

Only tested: that there's room for growth as well, that the moves are accepted as a sorting, and
that they relieve anything. So is which way a move is rounded, that it leaves a fish behind, and
that no `load`, or a `load` of 1, rounds nothing. The days left are only tested too, as are the
order of the warnings, and that an urgent pen isn't passed over.

## What's checked at run time, or only tested
- **Measured counts are never overwritten by estimates.** The database refuses to delete an entry,
  or to change one without keeping what it said. The code that estimates has no way to write one,
  which is checked when the program is built.
- An estimate can't be negative: its type is checked at run time. So is the assumption that a
  group's saved counts are only for pens that it's in, each time its history is traced, and that
  sharing a count among its moves never runs short of a group's fish.
- **A late entry gives the same figures as one on time.** Tests draw mixes of late, amended and
  voided entries, with many at one time and across the edge of a replay's batch. They compare the
  server with a plain journal, and with a second server that gets the same entries in order.
- **The hatchery comparison** is tested on drawn entries. It has to agree with the groups'
  histories, and to count all the fish and all the feed once.
- **Weighed moves, counted sortings and stretches** are tested on drawn entries, against plain
  versions of the rules in NOTES.md.
- That a mixed pen's groups get the same parts however many loads come out, and that fish which join
  a pen don't slow its forecast, are tested on drawn entries.
- **Combined fish have the highest rate that the feedings of any side with an estimate give,** and
  fish with no estimate never set it. That's tested on drawn entries, against a plain diary for each
  side, which also checks the days that are left out.
- **The latest fed day never pulls a growth rate below what the earlier days give.** That's
  tested on drawn entries, against the same journal without that day's feedings.
- Proposals are tested through the routes, with and without a `load`, on pens that have had every
  kind of entry. Their rounding is tested on drawn farms, against a plain version of its rules.
- That no entry makes a pen too heavy, or is refused when it would fit, is tested by drawing the
  largest entries on pens that are near that limit.
- Growth, warnings, roles, retries, and writes that race or wait are only tested. The growth model
  hasn't been checked against a real farm's records.
