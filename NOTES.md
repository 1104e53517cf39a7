# Notes
README.md explains the words that these rules use.

## Rules that must always hold
1. Sorting never creates or loses a fish, and uncounted fish keep their group through it, unless it
   counts their whole pen. Only a count changes the estimated total, and by just what it showed the
   estimate to be out.
2. Corrections are whole fish, and they add up to the harvest difference. No stay loses more than it
   was estimated to start with.
3. What was counted is never overwritten by an estimate. Stockings, deaths, harvests and counted
   moves keep their numbers, in the estimates and in the corrected history.
4. No pen ever holds fewer than zero fish, in the estimates or in the corrected history.
5. An entry counts once, and a late one gives the same figures as if it had been on time.
6. The latest fed day never pulls a growth rate below what the earlier days give.
7. Combined fish never get a lower rate than the feedings of any side with an estimate give, however
   many moves brought them. Fish that have no estimate never set the rate of fish that have one.
8. A proposed move never takes the receiving pen over its weight limit.
9. Every proposed move is a whole number of loads, and a `load` of 1 rounds nothing.
10. No pen chooses before a more urgent one.

## Other rules
### Names and tokens
- A new pen's, hatchery's or account's name has up to 100 characters, and can't be empty or all
  white space.
- A token is checked as its request arrives. So an entry that was already waiting, or being worked
  out, still counts after its account gets a new token.

### Entries
- Entries count in order of `at`, and then in the order that they were first recorded. `at` is from
  1970 to now. Days are in UTC, whatever offset `at` is written with.
- A void entry counts for nothing, until it's amended, which brings it back.
- A late, amended or voided entry is refused with 409 and `breaks_entry` if a later one would then
  be refused. The error names that entry, for a manager to amend first. Even an estimated sorting is
  never cut down to fit.
- An entry or a move has up to 10 million fish and 1 million kg, at 10 mg to 50 kg a fish. A sorting
  has up to 100 moves, and a pen up to 100 groups, including uncounted ones.
- A harvest of no fish that empties its pen records a pen that was found empty.

### Estimates
- Each 1.1 kg of recorded feed adds 1 kg to its pen's weight.
- In a mixed pen, counts are shared by number, and feed and harvest weight by weight.
- A group's *part* is what it had when its pen last got fish. What's beyond the estimate is shared
  by those parts, unless some groups are uncounted.

### Sortings
- All of a sorting's fish come out before any go in, so pens can trade, and a move may return fish
  to their own pen.
- If it isn't counted, a pen in `empties` gives up its whole estimate. Each move in turn takes its
  share of what's left, to the nearest fish. Any other pen that would keep no fish is refused as
  `too_few_fish`. So to move part of a pen that has no estimate, count the fish, or list the pen in
  `empties` with one move back to itself.
- If it's counted, a pen's moves are shared among its groups as one harvest of their total would be.
  Each move gets the same mix, to within one fish of each group.
- A move with `kg` brings its fish at that mean weight. Its groups share the weight as they would a
  harvest's, but one with no fish in the move gets none.
- The pen's other fish, moved or left behind, share the rest of its weight by number. Their mean
  stays within half to twice the pen's mean before, and is that mean if nothing was weighed.
- A sorting that overfills a pen is still recorded, since it has happened, and brings a warning.

### Uncounted fish
- Groups become uncounted when a sorting takes fish from their run-out pen, brings fish to it, or
  uses up its estimate by a count. Fish that it counts never arrive uncounted. A group can be
  uncounted in a pen where it also has an estimate.
- They end when a harvest or a counted sorting empties their pen, or when it's stocked while it has
  no estimate left.
- Deaths, harvests and counted moves beyond the pen's estimate all go to its uncounted groups, in
  proportion to the parts that they had where their estimates ran out. A group that ran out more
  than once has the sum of its parts, each counted once, however many moves have brought it. Such
  fish get the mean weight of the harvest or the move.
- While their pen has an estimate, their pen-mates are charged their feed. Once it has none, the
  uncounted groups are charged all of it.

### Growth rates
- A side's rate is its average growth over the 14 days up to its last feeding, or since its
  stocking. That's 1% a day before the first feeding, and never over 10%.
- A day on which a side was ever without an estimate is left out, unless it was fed that day while
  it had one. Earlier days take its place among the 14.
- Each side's own feedings are carried on with its pen's later ones, and the pen has the highest of
  those rates, whatever each side weighs. Any move takes all of its pen's sides with it, but they
  arrive with no estimate if it brings none of the pen's.
- The rate is also worked out as if the latest fed day's feedings hadn't been recorded. Pens,
  warnings and proposals use the higher of the two, so it's at least 1% until a second day is fed.
  Fish that join a pen with an estimate of their own keep at least the rate that they came with,
  until a new day is fed there.
- Uncounted fish keep their own rate, which only shows while their pen has no estimate. A counted
  sorting within the pen's estimate doesn't pass it on.
- A forecast starts today, at the pen's rate. Weight then goes by the cube of a steadily growing
  length.

### Proposals
- Each crowded pen prefers a pen where groups wouldn't be mixed, and then the one with the most
  room. One without room for a load is passed over, even if the next choice mixes groups.
- A receiver has to stay within its limit for all the days that were asked for, with the new fish at
  the weight of the crowded pen's heaviest group. It can't have a warning, uncounted fish, or fish
  whose mean weight differs by over a quarter, counting those that the same proposal sends it. It
  can't end with over 100 groups.
- A move leaves both pens about equally full, where there's room for it. It's then rounded up to
  whole loads, or down if that would leave no fish in the crowded pen, or be more than the receiver
  has room for or than a move may have. A move that comes to no fish is left out, and one of several
  loads is still one move.
- Later moves, and `still_crowded`, are worked out from the rounded moves before them. A crowded pen
  that isn't in `still_crowded` has no warning once all the moves are recorded, in their order. A
  mixed pen may be listed although it just fits, by a few fish.
- A proposal is neither weighed nor counted. It reserves nothing, so ask again after any new entry.

### Corrections and the comparison
- A group leaves a pen when that's emptied, or when the pen gets more fish after the group's
  estimate there has run out, unless it's uncounted there.
- Stays that are linked by an estimated move, or by fish staying put, are in one stretch. Its
  difference is what was counted out of its stays (dead, harvested or moved), less what was counted
  in (stocked or moved). If it took no time at all, its stays share its missing fish equally.
- Working backward, only a stay's estimated arrivals, including fish that stayed put, are rescaled,
  and never below zero. They're traced back to where they came from by their estimates, or equally
  among the moves if none had one.
- So uncounted fish that meet more of their own group, counted or estimated, may be traced as none.
  Those that stay put then don't join two stretches. If they turn up after counted fish came in,
  they show as a gain in the new stay, and as a loss before it.
- A surplus, and any loss that the other stays couldn't be charged, goes to the stays that have no
  estimated arrivals, such as the first, or whose counted ones alone are too many.
- Survival goes by harvests alone, not by counted moves, and can be over 100%.
- Feed that went to fish that died counts against a feed conversion, which is left out if no feed
  was recorded, or nothing was gained.
