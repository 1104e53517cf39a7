# Fish Nobody Can Count

A trout farmer counts fish when they're stocked and when they're harvested, and in between has to
guess. This HTTP service does the guessing for one farm. From what the hands record, it estimates
the number and weight of the fish in each pen, warns when growth will overcrowd a pen, and proposes
moves that make room. After the harvest, it works the counts backward to correct its earlier
estimates, and compares the hatcheries that the fish came from. It keeps its data in Postgres 14 or
later.

## The words that it uses
- An *entry* records one thing that happened: a stocking, a feeding, some deaths, a sample, a
  sorting or a harvest. The *journal* is all the entries, and every figure is worked out from it.
- A *group* is the fish of one stocking, wherever they go. A *mixed* pen holds several groups. A
  group is *fully harvested* once no pen holds it.
- A *sample* is a few fish that are weighed and put back. It sets their pen's mean weight.
- A *sorting* splits or combines pens, by one or more *moves* from a pen to a pen. Its numbers are
  the crew's estimates, unless it's *counted*, as when the fish go through a fish counter. To
  *recount* a pen, record a counted sorting that empties it into itself.
- A pen's estimate has *run out* when as many fish have died, been harvested or been counted out as
  it was thought to have. If the pen wasn't emptied, it may still hold some, so it shows no fish and
  `has_uncounted_fish`.
- A sorting carries such fish along as *uncounted*. They keep their group, but add nothing to a
  pen's number or weight, since nobody knows how many they are. Their pen lists the group, and also
  shows `has_uncounted_fish`.
- A *side* is the fish that one stocking or move brought to a pen. Each side has a growth rate,
  which comes from its feedings, and a pen is forecast at the highest of them.
- A *proposal* is a list of moves that would relieve the crowded pens. A *load* is the number of
  fish that the farm's tank carries in one trip.
- A *stay* is a group's time in one pen, up to its next sorting or its end there. Counted moves cut
  a group's stays into *stretches*, and each stretch has its own missing fish.
- A group's *harvest difference* is its harvested and dead fish, less those that were stocked. A
  *correction* is one stay's share of that.
- *Survival* is the fish harvested over the fish stocked. *Feed conversion* is the feed that was
  used for each kg gained between stocking and harvest.

## Running it
This example follows one group from its stocking to its harvest, on a new, empty database. It needs
`stet`, Postgres and `curl` to be installed. Paste it into a shell in the project's folder.

    stet build
    export ADMIN_TOKEN=$(openssl rand -hex 16)
    DATA=$(mktemp -d) kit/bin/with-database tmp/main > server.log 2>&1 &
    curl -s -o /dev/null --retry 60 --retry-delay 1 --retry-connrefused 127.0.0.1:8080/healthz

    get() { curl -s "127.0.0.1:8080$1" -H "Authorization: Bearer $ADMIN_TOKEN"; echo; }
    post() { curl -s "127.0.0.1:8080$1" -H "Authorization: Bearer $ADMIN_TOKEN" --json "$2"; echo; }
    feed_daily() {  # Its arguments are the month, the pen, and the kg for each day.
      for day in $(seq -w 1 30); do
        post /entries '{"kind": "feed", "at": "'$1-$day'T09:00:00Z", "pen_id": '$2', "kg": '$3'}'
      done > /dev/null
    }

    post /hatcheries '{"name": "Clearwater"}'
    post /pens '{"name": "North", "limit_kg": 3000}'
    post /pens '{"name": "South", "limit_kg": 3000}'
    post /entries '{"kind": "stocking", "at": "2026-03-01T08:00:00Z", "pen_id": 1, "hatchery_id": 1, "fish": 10000, "kg": 2000}'
    feed_daily 2026-03 1 22
    post /entries '{"kind": "deaths", "at": "2026-03-31T07:00:00Z", "pen_id": 1, "fish": 100}'
    post /entries '{"kind": "sample", "at": "2026-03-31T07:30:00Z", "pen_id": 1, "fish": 50, "kg": 13}'
    get /warnings             # North will be over its limit in 20 days.
    get /proposal             # Move 4,950 fish to South.
    get '/proposal?load=400'  # With a tank that takes 400, move 5,200 fish, which is 13 loads.

    post /entries '{"kind": "sorting", "at": "2026-03-31T08:00:00Z", "moves": [{"from_pen_id": 1, "to_pen_id": 2, "fish": 4950}]}'
    feed_daily 2026-04 1 12
    feed_daily 2026-04 2 10
    post /entries '{"kind": "harvest", "at": "2026-05-01T08:00:00Z", "pen_id": 1, "fish": 5200, "kg": 1700, "empties_pen": true}'
    post /entries '{"kind": "harvest", "at": "2026-05-01T08:00:00Z", "pen_id": 2, "fish": 4500, "kg": 1470, "empties_pen": true}'
    get /groups/1               # 200 fish went missing, and the sorting really moved 4,551.
    get /hatcheries/comparison  # Clearwater has 97% survival, and a feed conversion of 1.13.

The next group is graded by size through a fish counter. That's a counted sorting, which needs each
move's weight. The last line stops the server.

    post /entries '{"kind": "stocking", "at": "2026-09-18T08:00:00Z", "pen_id": 1, "hatchery_id": 1, "fish": 10000, "kg": 2500}'
    post /entries '{"kind": "sorting", "at": "2026-10-01T08:00:00Z", "counted": true, "empties": [1], "moves": [
      {"from_pen_id": 1, "to_pen_id": 2, "fish": 3800, "kg": 1480},
      {"from_pen_id": 1, "to_pen_id": 1, "fish": 5900, "kg": 1020}]}'
    get /pens  # North has 5,900 fish of 1,020 kg, and South has 3,800 of 1,480 kg.
    kill $!

For a real farm, set `DATABASE_URL` and `ADMIN_TOKEN`, and run the program by itself. `HOST` and
`PORT` say where it listens, and `HOSTS` lists the names that it answers to. Several copies can
share a database.

A new build doesn't redo saved estimates. To redo them all, amend the oldest entry that isn't void,
and change nothing in it. Corrections aren't saved, so they always follow the current rules. An
older build may be unable to read the estimates that a newer one saves, so stop the older copies
before you upgrade.

## Routes
Every route but `/healthz` needs a bearer token. `ADMIN_TOKEN` is a manager's, and routes marked
(M) are for managers. Send an `idempotency-key` header to make a write safe to retry. Plain lists
come in pages, by `?limit=` and `?after=`.

| Route | What it does |
|-|-|
| `POST /accounts`, `GET /accounts` (M) | Adds `{name, role}`, where the role is `hand` or `manager`, or lists them |
| `POST /accounts/:id/token` (M) | Gives the account a new token, and ends its last one. The admin's only changes with `ADMIN_TOKEN` |
| `POST /hatcheries` (M), `GET /hatcheries` | Adds `{name}`, or lists them |
| `POST /pens`, `PUT /pens/:id/limit` (M) | Adds `{name, limit_kg}`, or sets `{limit_kg}` |
| `GET /pens`, `GET /pens/:id` | The estimated number, weight and growth, and each group's part |
| `POST /entries` | Records one of the entries below |
| `GET /entries?pen_id=`, `GET /entries/:id` | The journal, or one entry with all that it said before |
| `PUT /entries/:id`, `POST /entries/:id/void` (M) | Replaces an entry with another that also has a `reason`, or voids it with `{reason}` |
| `GET /warnings?days=30` | The pens that will be over their limits within that time, up to 365 days. The most urgent is first: the one with the fewest days left, then the one whose weight is the greatest part of its limit, and then the one that was added first |
| `GET /proposal?days=30&load=1` | `moves` that relieve them, ready to record as a sorting, and the pens that are `still_crowded`. `load` is the number of fish in one tank load, from 1 to 10,000. Each move is rounded up to whole loads, or down if that would empty its pen or not fit the receiver |
| `GET /groups`, `GET /groups/:id` | The groups, or one with each stay in a pen, as estimated and as corrected. Each item of `came_from` says whether it was `counted` |
| `GET /hatcheries/comparison` | Survival and feed conversion of each hatchery's fully harvested groups |

An entry has a `kind`, and may have an `at`, which is now if it's left out.

| `kind` | Fields |
|-|-|
| `stocking` (M) | `pen_id`, `hatchery_id`, `fish`, `kg`. The entry's id is the new group's |
| `feed` | `pen_id`, `kg` |
| `deaths` | `pen_id`, `fish` |
| `sample` | `pen_id`, and the `fish` that were weighed, with their total `kg` |
| `sorting` | `moves`, each `{from_pen_id, to_pen_id, fish}` with `kg` if those fish were weighed, and `empties`, the pens that it leaves none behind in. With `counted: true` the numbers are exact, and each move needs `kg` |
| `harvest` (M) | `pen_id`, `fish`, `kg`, `empties_pen` |

## Limits
NOTES.md has the rules by which the figures are made. These are the ways in which they can mislead.

### What can hide a warning or overfill a pen
- **A gap in the feed records counts as days of no growth.** A pen whose feed is first recorded 40
  days after its stocking can fall from 1% a day to 0.14%, and lose its warning. Record every day's
  feed, and enter any that was missed, with its date.
- **A pen that's neither fed nor sampled in the journal keeps its old weight,** since a part
  harvest's weight isn't used as a sample. It may get no warning, and be sent more fish though it's
  full. Record its feed, or sample it before you ask for a proposal.
- **Samples don't set the growth rate.** With no feed recorded it stays at 1% a day, so the warning
  for faster fish is late. Record their feed.
- **A sample is believed, however far it is from the estimate.** If a hand types one fish's weight
  in place of the total, the pen's weight collapses and its warning goes. Look at the pen after each
  sample, and have a manager amend a slip.
- **A sorting that empties a pen without counting is scaled to that pen's estimate,** weights and
  all. If the estimate is down to 10 fish, a move of 800 fish and 400 kg arrives as 10 fish of 5 kg,
  and the receiver seems to have room. Count the fish instead.
- **Fish with no estimate weigh nothing in the figures,** so they bring no warning, even in a pen
  that's over its limit. Recount a pen that shows `has_uncounted_fish`.
- **A count doesn't adjust the pens that the same fish were split from.** If one half of 10,000 fish
  is counted as 3,500, the other still shows 5,000, though it may have 6,500. Recount that pen too.

### What can bring a false warning or block a move
- A counted sorting that's beyond its pen's estimate, even by one fish, may have found the pen's
  uncounted fish. So each of its moves gets their rate if that's higher, however old it is. That can
  bring a false warning.
- Feed isn't spread over the days since the last feeding, so totals for ten days or a month can give
  too high a rate. Record feed daily.
- If an estimate is down to a few fish, they're credited with all of the pen's feed, and may grow by
  10% a day. Any pen that they join gets that rate. Recount a pen whose estimate is plainly too low.
- A proposal reckons each fish that it moves at the weight of its pen's heaviest group. So a few big
  fish can shrink or block a move that would fit. A smaller `load` may help.

### What can skew a history or the comparison
- The harvests show how many fish went missing, but where that happened is a guess. A pen that's
  found empty isn't charged its own loss unless its fish were counted in, so the corrected history
  may say that hardly any went there.
- Where counted and estimated fish of one group meet again, one stay may show a gain and another too
  large a loss.
- Each move from a mixed pen gets the same mix of groups, even if a grading by size has really
  parted them. Their hatcheries then share each other's later losses.
- If a pen's last harvest doesn't say `empties_pen`, its missing fish stay in the estimate, and take
  a share of the next stocking's feed and harvest.
- Stocking a pen whose estimate has run out ends the old groups there, so any of their fish that are
  left are credited to the new one, which doesn't count as mixed.
- Uncounted fish make up for their pen-mates' unseen losses before their own group gets any credit.
- A group with no recorded feed still adds its gain to its hatchery's, which makes the feed
  conversion look better than it was.

### Size, speed and trust
- An entry in the past has every later one worked out again, so enter old records oldest first. On
  50 pens, one that was 11 months late took 3 seconds. With two years of records and up to 80 groups
  in a pen, it took 68 seconds, and amending the oldest entry took 73.
- Other entries wait meanwhile, but the other routes don't. Any entry gets 503 after five minutes,
  so with seven years of such records, the oldest couldn't be amended.
- With 100 pens of 100 uncounted groups each, the comparison gets 500, and so can `GET /pens`.
- A pen can weigh up to 72,057,594,037 kg, or exactly 2^56 mg. An entry that would make one heavier
  gets 409, with the code `too_heavy`.
- A manager can get a new token for any account but the admin's, and act under that name. The
  journal shows only the account whose token was used.

## What's proved
`stet prove` shows that the statements in this section hold for every input. They cover the
calculations, and the numbers and weights in them are the service's estimates. Reading a request,
saving and loading the figures, and writing the reply are only tested. It's also only tested that a
calculation finishes without a crash, and that an entry other than a sorting is accepted.

### Entries
- **Stockings, feed, deaths and harvests are booked in full, whatever the estimate was.** The
  groups' parts add up to the fish and the weight that were recorded.
- **A pen's number changes by just what was stocked, died or was harvested,** apart from sortings.
  It stops at zero, and goes to zero if a harvest empties the pen. Feed and samples never change it.
- **A sample sets the mean weight** of the fish that are estimated to be in its pen.
- **An entry changes only the pens that it names.**
- **A late, amended or voided entry has the estimates redone from early enough:** from its old time
  or its new one, whichever is first. A pen's estimate also survives being written as JSON and read
  back. That the redone figures are right is only tested.

### Sortings
- **Sorting never creates or loses a fish.** Each pen ends with the fish that it keeps plus those
  that are moved to it. Each group's total stays the same, unless the sorting is counted and shows
  a pen's estimate to be wrong.
- **A counted move brings exactly its fish.** The pen that they leave falls by that many, but not
  below zero, and keeps none if it's emptied.
- **A sorting is refused if it takes fish that aren't there:** from an empty pen, or, unless it's
  counted, so many that a pen not in `empties` keeps none. The only other refusal by the estimates
  is for too many groups or too much weight in a pen.
- **Uncounted fish keep their group through a sorting,** as do fish whose pen's estimate has run
  out. They stay in their pen, or go to each pen that it's emptied into. This leaves out a pen that
  a counted sorting empties.

The weights after a sorting, the groups that each move takes, and the limits on groups and weight
are only tested. So is all else about uncounted fish, such as when they start and end, and their
part of a count.

### Corrections
- **Corrections are whole fish that add up to the harvest difference.**
- **The corrected history adds up.** It starts from the count at stocking, has each death and
  harvest once, has no negative count, and puts into each sorting just what comes out.
- **Correcting never changes a counted move.**
- **No stay loses more than it was estimated to start with.**
- **Up to that limit, a stay gets its share of its stretch's missing fish,** by its number and its
  length, to within one fish. That holds if some of its fish came or stayed put by estimate. Such a
  stay never shows a gain, and loses more only if the fish counted into it are too many by
  themselves. Any other stay, such as the first, takes whatever loss or gain makes it add up.

Tracing the history that's then corrected is only tested. That covers which stay each count and move
belongs to, each stay's estimate and length, that counted moves are as they were recorded and do
cut it into stretches, and when a group is fully harvested.

### Proposals
- **A proposal never takes a receiving pen's estimated weight over its limit,** with any `load`.
  That holds if some or all of its moves are the next entry, in any order, with nothing changed or
  added.
- **Every proposed move is a whole number of loads.**
- **The moves are in order of their pens' urgency,** given each pen's days left.

It's only tested that there's room for growth as well, that the moves are accepted as a sorting, and
that they relieve anything. The same goes for which way a move is rounded, that it leaves a fish
behind, and that a `load` of 1 rounds nothing. The days left are only tested too, as are the order
of the warnings, and that an urgent pen isn't passed over.

## What's checked at run time, or only tested
- **Measured counts are never overwritten by estimates.** The database refuses to delete an entry,
  or to change one without keeping what it said. The code that estimates has no way to write one,
  which is checked when the program is built.
- An estimate can't be negative: its type is checked at run time. So is the assumption that a
  group's saved counts are only for pens that it's in, each time its history is traced, and that
  sharing a count among its moves never runs short of a group's fish.
- **A late entry gives the same figures as one on time.** Tests draw mixes of late, amended and
  voided entries, with many at one time and across the edge of a replay's batch. They compare the
  server with a plain journal, and with a second server that gets the same entries in order.
- **The hatchery comparison** is tested on drawn entries. It has to agree with the groups'
  histories, and to count all the fish and all the feed once.
- **Weighed moves, counted sortings and stretches** are tested on drawn entries, against plain
  versions of the rules in NOTES.md.
- That a mixed pen's groups get the same parts however many entries take fish out, and that fish
  which join a pen don't slow its forecast, are tested on drawn entries.
- **Combined fish have the highest rate that the feedings of any side with an estimate give,** and
  fish with no estimate never set it. That's tested on drawn entries, against a plain diary for each
  side, which also checks the days that are left out.
- **The latest fed day never pulls a growth rate below what the earlier days give.** That's
  tested on drawn entries, against the same journal without that day's feedings.
- Proposals are tested through the routes, with and without a `load`, on pens that have had every
  kind of entry. Their rounding is tested on drawn farms, against a plain version of its rules.
- That no entry makes a pen too heavy, or is refused when it would fit, is tested by drawing the
  largest entries on pens that are near that limit.
- Growth, warnings, roles, retries, and writes that race or wait are only tested. The growth model
  hasn't been checked against a real farm's records.

## Finding your way around
A change has to pass `stet prove --thorough`, and then `stet test --thorough --scripts`.

| In src/ | What's there |
|-|-|
| event, entries, estimates | The journal, and working out and saving the estimates from it |
| farm, sortings, counting, weighing | What each kind of entry does to the pens |
| stock, uncounted, saved_pens | One pen's estimate, its fish that have none, and how it's saved |
| lots, portions, shares | One group's fish in a pen, and how groups share counts, weight and feed |
| growth, planner, crowding | Growth rates, warnings and proposals |
| history, stretches, corrections, groups, comparison | Stays, their corrections, and the hatcheries' results |
| sorting_rules, one_stretch | Rules and lemmas that only the proofs use |

Each .tests file has one subject. Where it tests both a calculation and its routes, the routes come
last. The helpers and plain models that they share are in src/testing/, and test/farm.py sends the
largest entries to the built server.
