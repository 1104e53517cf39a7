# Notes

## Open questions
The tickets are silent on this. It has the answer that the program gives today.

- **Whose rate do counted fish get, if their pen also has uncounted ones?** A counted sorting within
  the pen's estimate gives them the pen's own. One that's beyond it, even by a fish, may have found
  any of the pen's fish. So each of its moves gets the uncounted ones' rate too, however old that
  is, and the highest counts.

## Rules that must always hold
1. Sorting never creates or loses a fish, and uncounted fish keep their group through it, unless it
   counts their whole pen. Only a count changes the estimated total, and by just what it showed the
   estimate to be out.
2. Corrections are whole fish, and they add up to the harvest difference. No stay loses more than it
   was estimated to start with.
3. What we counted is never overwritten by an estimate. A counted move is never changed, in the
   estimates or in the corrected history.
4. A proposed move never takes the receiving pen over its weight limit.
5. No pen ever holds fewer than zero fish, in the estimates or in the corrected history.
6. An entry counts once, and a late one gives the same figures as if it had been on time.
7. The latest fed day never pulls a growth rate below what the earlier days give.
8. Every proposed move is a whole number of loads.
9. A `load` of 1 rounds nothing.
10. Combined fish never get a lower rate than the feedings of any side with an estimate give,
    however many moves brought them.
11. Fish that have no estimate never set the rate of fish that have one.
12. No pen chooses before a more urgent one.

## Other rules
### Names
- A pen's, a hatchery's or an account's name has up to 100 characters, and can't be empty or all
  white space. A blank one that's already stored still shows.

### Tokens
- A token is checked as its request arrives. So an entry that was already waiting, or being worked
  out, still counts after its account gets a new token.

### Entries
- Entries count in order of `at`, and then in the order that they were first recorded. `at` is from
  1970 to now. Days are in UTC.
- A late, amended or voided entry is refused with 409 if a later one would no longer make sense. The
  error names that entry, for a manager to amend first.
- An entry or a move has up to 10 million fish and 1 million kg, at 10 mg to 50 kg a fish. A sorting
  has up to 100 moves, and a pen up to 100 groups, including uncounted ones.
- A harvest of no fish that empties its pen records a pen that was found empty.
- Deaths or a harvest may exceed the estimate. Once they've used it up, it has *run out*, and the
  pen shows no fish and `has_uncounted_fish`.

### Sortings
- Unless it's `counted`, a sorting's numbers are estimates, which get corrected. One that blocks a
  late count is amended by a manager, and never cut down to fit. Recorded deaths are kept as they
  are.
- All of a sorting's fish come out before any go in, so pens can trade, and a move may return fish
  to their own pen.
- If it isn't counted, a pen in `empties` gives up its whole estimate, in the proportions of its
  moves. Each move in turn takes its share of what's left, to the nearest fish. Any other pen has to
  keep at least one fish, or it's refused as `too_few_fish`. So to move part of a pen that has no
  estimate, count the fish, or list the pen in `empties` with one move back to itself.
- A sorting that overfills a pen is still recorded, since it has happened, and brings a warning.
- Fish keep their growth rates, whether or not they're weighed or counted. A move that brings none
  of its pen's estimate gives no rate to fish that have one.

### Weighed moves
- A move with `kg` brings its fish at that mean weight, even where `empties` changes their number.
  Its groups share the weight as they would a harvest's, but one with no fish in the move gets none.
- The pen's other fish, moved or left behind, share the rest of its weight by number. Their mean
  stays within half to twice the pen's mean before.
- If none of a pen's moves is weighed, its fish move at its mean weight.

### Counted sortings
- Each move needs `kg`, and brings exactly its `fish`. It's never refused for too few fish, even
  from a pen with no estimate. An empty pen is still refused.
- A pen's moves are shared among its groups as one harvest of their total would be, uncounted groups
  included. Each move gets the same mix, to within one fish of each group. No fish arrive uncounted.
- A pen in `empties` has no fish left, and its uncounted ones end. Any other pen's number falls by
  the count. If that uses up its estimate, its groups stay there, uncounted.
- A counted move isn't a harvest in the hatchery comparison.

### Uncounted fish
- When a sorting takes fish from, or brings fish to, a pen whose estimate has run out, that pen's
  groups become *uncounted* in each pen where they end up, apart from fish that it counts. A group
  can be uncounted in a pen where it also has an estimate.
- They add nothing to a pen's number or weight. It lists their group and shows `has_uncounted_fish`.
- They stay behind when part of their pen is moved. A sorting that empties it without counting sends
  them with each of its moves out of that pen.
- They end when a harvest or a counted sorting empties their pen, or when it's stocked while it has
  no estimate left.
- Deaths, harvests and counted moves beyond the pen's estimate all go to its uncounted groups, in
  proportion to the parts that they had where their estimates ran out. Such fish get the mean weight
  of the harvest or the move.
- That part is the number that the group had when that pen last got fish. A group that ran out more
  than once has the sum of its parts, each counted once, however many moves have brought it.
- While their pen has an estimate, their pen-mates are charged their feed, since feed goes by
  weight. Once it has none, the uncounted groups are charged all of it.
- They keep their own growth rate for when they're counted. Until then it only shows while their pen
  has no estimate.

### Estimates
- A group is one stocking, even once pens are combined. The hatchery comparison says how many groups
  were mixed.
- Weight grows only by recorded feed, at 1.1 kg for each kg gained, and not by time passing. A
  sample sets the pen's mean weight. A part harvest isn't a sample.
- In a mixed pen, counts are shared by number, and feed and harvest weight by weight. Beyond the
  estimate, they go by the parts that the groups had when the pen last got fish, unless some are
  uncounted.
- A forecast starts today, at the average growth of the 14 days up to the last feeding, or since
  the stocking, less the days that README.md leaves out. That's 1% a day before the first feeding,
  and never over 10%. Weight then goes by the cube of a steadily growing length.
- Each stocking or move that joins a pen is a *side*. Its own feedings are carried on with the pen's
  later ones, and the pen has the highest of those rates, whatever each side weighs. A move takes
  all of its pen's sides with it.
- The rate is also worked out as if the latest fed day's feedings hadn't been recorded. Pens,
  warnings and proposals use the higher of the two, so it's at least 1% until a second day is fed.
  Fish that join a pen with an estimate of their own keep at least the rate that they came with,
  until a new day is fed there.

### Proposals
- Pens choose in the order of their warnings. Each prefers a pen where groups wouldn't be mixed, and
  then the one with the most room. A move leaves both about equally full, where there's room for it.
- Each move is then rounded up to whole loads. It's rounded down instead if that would leave no fish
  in the crowded pen, or be more than the receiver has room for or than a move may have. A move that
  comes to no fish is left out, and one of several loads is still one move.
- The receiver's room is reckoned as for any move: over all the days that were asked for, and at the
  weight of the crowded pen's heaviest group. A pen without room for one load is passed over for the
  next choice, even if that mixes groups.
- Later moves, and `still_crowded`, are worked out from the rounded moves before them.
- A receiver has to stay within its limit for all the days that were asked for. It can't have a
  warning, uncounted fish, or fish whose mean weight differs by over a quarter, counting those that
  the same proposal sends it. It can't end with over 100 groups.
- A crowded pen that isn't in `still_crowded` has no warning once all the moves are recorded, in
  their order. A mixed pen may be listed although it just fits, by a few fish.
- A proposal is neither weighed nor counted. It reserves nothing, so ask again after any new entry.
  Its `load` isn't saved.

### Corrections
- A group is fully harvested when no pen holds it. It leaves a pen when that's emptied, or when the
  pen gets more fish after the group's estimate there has run out, unless it's uncounted there.
- Counted moves cut a group's history into *stretches*. Stays that are linked by an estimated move,
  or by fish staying put, are in one stretch.
- Uncounted fish that stay put don't join two stretches when counted fish of their own group come
  in. They're traced as none, as when estimated fish come in. So if they turn up later, they show as
  a gain in the new stay, and as a loss before it. The group's totals aren't affected.
- A stretch's difference is what was counted out of its stays (dead, harvested or moved), less what
  was counted in (stocked or moved). The group's is harvested plus dead, less stocked.
- A stretch's missing fish are charged to each of its stays by its estimated fish times its length,
  or equally if the whole stretch took no time. None is charged more than its estimated opening
  number.
- Working backward, a counted move and the stocking keep their numbers. Only a stay's estimated
  arrivals, including fish that stayed put, are rescaled, and never below zero.
- A stay with no estimated arrivals, such as the first, or whose counted ones alone are too many,
  takes whatever correction makes it add up. So that's where a surplus goes, and any loss that the
  other stays couldn't be charged.
- A stay's fish are traced back to where they came from by their estimates, or equally among the
  moves if none had one. So uncounted fish that meet more of their own group may be traced as none.
- Survival is harvested over stocked, and can be over 100%. Feed conversion is feed over the weight
  harvested less the weight stocked, so feed that went to fish that died counts against it. It's
  left out if no feed was recorded, or nothing was gained.
