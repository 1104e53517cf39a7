# Notes

## Open questions
SPEC.md is silent on these. Each has the answer that the program gives today.

- **Who is charged the feed of uncounted fish?** While their pen has an estimate, their pen-mates
  are, since feed goes by weight. Once it has none, the uncounted groups are charged all of it, as
  they get all the fish.
- **Can part of a pen with no estimate be moved?** Only by listing it in `empties`, with one move
  back to itself. Otherwise it's refused as `too_few_fish`, like any move of more than the estimate.

## Rules that must always hold
1. Sorting never creates or loses a fish, and uncounted fish keep their group through it.
2. Corrections are whole fish, and they add up to the harvest difference. No stay loses more than it
   was estimated to start with.
3. What we counted is never overwritten by an estimate.
4. A proposed move never takes the receiving pen over its weight limit.
5. No pen ever holds fewer than zero fish, in the estimates or in the corrected history.
6. An entry counts once, and a late one gives the same figures as if it had been on time.
7. The latest fed day never pulls a growth rate below what the earlier days give.

## Other rules
### Names
- A pen's, a hatchery's or an account's name has up to 100 characters, and can't be empty or all
  white space. A blank one that's already stored still shows.

### Entries
- Entries count in order of `at`, and then in the order that they were first recorded. `at` is from
  1970 to now. Days are in UTC.
- A late, amended or voided entry is refused with 409 if a later one would no longer make sense. The
  error names that entry, for a manager to amend first.
- An entry has up to 10 million fish and 1 million kg, at 10 mg to 50 kg a fish. A sorting has up to
  100 moves, and a pen up to 100 groups, including uncounted ones.
- A harvest of no fish that empties its pen records a pen that was found empty.
- Deaths or a harvest may exceed the estimate. Once they've used it up, it has *run out*, and the
  pen shows no fish and `has_uncounted_fish`.

### Sortings
- A sorting's numbers are estimates, which get corrected. One that blocks a late count is amended by
  a manager, and never cut down to fit. Recorded deaths are kept as they are.
- All of a sorting's fish come out before any go in, so pens can trade, and a move may return fish
  to their own pen.
- A pen in `empties` gives up its whole estimate, in the proportions of its moves. Each move in turn
  takes its share of what's left, to the nearest fish. Any other pen has to keep at least one fish.
- Fish move at their pen's mean weight, so sample each pen after grading by size.
- A sorting that overfills a pen is still recorded, since it has happened, and brings a warning.

### Uncounted fish
- When a sorting takes fish from, or brings fish to, a pen whose estimate has run out, that pen's
  groups become *uncounted* in each pen where they end up. A group can be uncounted in a pen where
  it also has an estimate.
- They add nothing to a pen's number or weight. It lists their group and shows `has_uncounted_fish`.
- They stay behind when part of their pen is moved. A sorting that empties it sends them with each
  of its moves out of that pen.
- They end when a harvest empties their pen, or when it's stocked while it has no estimate left.
- Deaths and harvests beyond the pen's estimate all go to its uncounted groups, in proportion to the
  parts that they had where their estimates ran out. Such fish get the harvest's mean weight.
- That part is the number that the group had when that pen last got fish. A group that ran out more
  than once has the sum of its parts, each counted once, however many moves have brought it.

### Estimates
- A group is one stocking, even once pens are combined. The hatchery comparison says how many groups
  were mixed.
- Weight grows only by recorded feed, at 1.1 kg for each kg gained, and not by time passing. A
  sample sets the pen's mean weight. A part harvest isn't a sample.
- In a mixed pen, counts are shared by number, and feed and harvest weight by weight. Beyond the
  estimate, they go by the parts that the groups had when the pen last got fish, unless some are
  uncounted.
- A forecast starts today, at the average growth of the 14 days up to the last feeding, or since
  the stocking. That's 1% a day before the first feeding, and never over 10%. Weight then goes by
  the cube of a steadily growing length. Combined fish take the faster of their two rates, and
  never fall below what the heavier side's own feedings give.
- The rate is also worked out as if the latest fed day's feedings hadn't been recorded. Pens,
  warnings and proposals use the higher of the two, so it's at least 1% until a second day is fed.

### Proposals
- The most urgent pen chooses first. It prefers a pen where groups wouldn't be mixed, and then the
  one with the most room. A move leaves both about equally full, where there's room for that.
- A receiver has to stay within its limit for all the days that were asked for. It can't have a
  warning, uncounted fish, or fish whose mean weight differs by over a quarter, counting those that
  the same proposal sends it. It can't end with over 100 groups.
- A crowded pen that isn't in `still_crowded` has no warning once all the moves are recorded, in
  their order. A mixed pen may be listed although it just fits, by a few fish.
- A proposal reserves nothing, so ask again after any new entry.

### Corrections
- A group is fully harvested when no pen holds it. It leaves a pen when that's emptied, or when the
  pen gets more fish after the group's estimate there has run out, unless it's uncounted there.
- A surplus goes to the group's first stay, and the stocking's own count stays as it was.
- A stay's fish are traced back to where they came from by their estimates, or equally among the
  moves if none had one. So uncounted fish that meet more of their own group may be traced as none.
- The difference is harvested plus dead, less stocked. Missing fish are charged to each stay by its
  estimated fish times its length, or equally if the whole history took no time. None is charged
  more than its estimated opening number, and whatever is over goes to the first stay.
- Survival is harvested over stocked, and can be over 100%. Feed conversion is feed over the weight
  harvested less the weight stocked, so feed that went to fish that died counts against it. It's
  left out if no feed was recorded, or nothing was gained.
