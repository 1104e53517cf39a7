# Reviews

## 2027-01-08, of commit 9e23368
I found three more bugs. Two hide a warning, and one leaves the most crowded pen without a move. None
loses data or a fish. The code is that of the review below, so its bugs and questions still stand.

**What I tried,** all through the built server's routes, besides the cases below:
- Upgrades from three earlier builds (dac98b7, d785685 and 1bd24ab), with 60 drawn farms each. The
  pens kept their figures, old entries could be amended, and every history added up.
- 300 entries held for 100 s behind the journal's lock, and 600 dated ones retried while the
  database's connections were being cut. Each counted once. Reads didn't wait for the lock.
- The comparison read during 300 stockings, reused idempotency keys, unknown and doubled fields, odd
  reasons, and times finer than a microsecond. Nothing was wrong.
- Three years of 50 mixed pens (3.4 million postings). The slowest read took 0.2 s.
- The 100 pens of 100 uncounted groups in test/farm.py. There `GET /pens` gets 500, over its CPU
  limit. It takes 0.1 s for 50 pens of 50 such groups, which is far beyond a real farm, so I don't
  count that as a bug.

### Bugs
1. **A pen loses its warning if the fish that joined it were recorded a tank load at a time.**
   - Input: Q's limit is 5,000 kg. On 2026-03-01, stock P with 10,000 fish of 2,500 kg, and Q with
     3,000 of 800 kg. Feed P 28 kg a day up to 03-30, and Q 10 kg a day up to 03-20. After the feed
     on 03-30, empty P into Q by one sorting with five moves of 2,000. Then feed Q 40 kg a day.
   - Right: on 04-01, 0.82% a day, a warning in 19 days, and a proposed move. NOTES.md says that
     combined fish "never fall below what the heavier side's own feedings give", and P's weigh
     3,264 kg to Q's 982. That's what Q shows if the sorting has one move of 10,000.
   - Got: 0.26%, no warning and no move. The warning stays away for five days, and on 04-06 it gives
     26 days, not 14. Four moves of 2,500 give the same rates. If Q had no feed recorded before the
     sorting, the rate is 0.12%.
2. **Fish that outlasted their estimate lose their warning two days after they're counted,** though
   every day's feed was recorded.
   - Input: on 2026-03-01, stock P with 10,000 fish of 2,000 kg, and feed it 24 kg a day. After the
     feed on 03-20, harvest 10,000 of 2,400 kg, with `empties_pen` false. Feed the fish that are left
     2.8 kg a day. After the feed on 04-09, empty P into Q, whose limit is 300 kg, by a counted
     sorting of 900 fish and 260 kg. Go on feeding them 2.8 kg a day.
   - Right: on 04-11, about 0.9% a day, and a warning in 14 days. NOTES.md says that fish keep their
     growth rates when they're counted, and nothing in their feeding has changed. Q's own estimate
     does pass its limit on 04-25.
   - Got: 0.96% and 15 days on 04-10, but 0.13% and no warning on 04-11. The warning comes back on
     04-14, with 29 days where 11 are left. Recounting a pen in place does the same if its estimate
     had run out, and keeps the rate if it hadn't.
3. **A pen that's 1 kg over its limit is relieved before one at twice its limit.**
   - Input: add P and then S, with limits of 3,000 kg, and an empty Q with 4,000 kg. Stock P with
     30,000 fish of 3,001 kg, and S with 12,000 of 6,000 kg. Ask for `/proposal?days=0`.
   - Right: S sends 6,858 fish to Q, as it does if S was added before P. NOTES.md says that "the most
     urgent pen chooses first". It doesn't define urgent, and both have `days_left` 0, but I can't
     see an owner calling P the more urgent.
   - Got: P sends 17,143 fish to Q. S gets no move, and is `still_crowded`. `/warnings` also lists P
     first.

### For the owner to decide
Each of these follows README.md or NOTES.md, but could hurt a user. The worst come first.

- **Should a grading by size part two groups of unlike size?** A pen has 2,000 of hatchery A's fish
  at 500 g, and 8,000 of B's at 50 g. A counted grading gives 2,000 of 1,000 kg and 8,000 of 400 kg.
  The big ones are shown as 400 of A's, at 1.8 kg each, and 1,600 of B's. Half of the small ones then
  die, and both hatcheries show 60% survival, not 100% and 50%.
- **Should a sample be taken however far it is from the estimate?** A pen of 2,900 kg has a warning
  in 4 days. A hand types the mean for the total: 50 fish, 0.29 kg. The pen shows 58 kg, the warning
  goes, and nothing points to the slip.
- **Should a stocking say that the pen still has an estimate?** The last 9,500 of A's 10,000 fish
  are harvested at 500 g, with `empties_pen` false. The pen then gets 10,000 of B's at 5 g, and all
  are harvested. A's 500 missing fish take 83% of B's feed, and A shows 99.76% survival to B's
  95.24%, where the truth is 95% and 100%.
- **Should samples set the growth rate where no feed is recorded?** Fish stocked at 200 g are
  sampled at 230 g and 260 g, a week apart. They reach their pen's limit at 300 g, in about 9 days.
  The forecast stays at 1% a day, and the warning gives 15.
- **Should a pen that's found empty be charged its own loss?** After 100 days, 5,000 of 10,000 fish
  are weighed into Q, where 200 are later sampled. Ten days on, Q is found empty, and P yields all
  its 5,000 on day 200. The corrected history says that only 161 fish ever went to Q.
- **Should feed be spread over the days since the last feeding?** 2,000 kg of fish get 25 kg a day
  for 60 days. Their rate is 0.71% if that's recorded daily, 1.16% if it's totalled every ten days,
  and 2.43% if every 30, which brings a false warning.
- **Should a manager be able to act under another's name?** Ann asks for a new token for Bob, also a
  manager, and amends a stocking with it. The journal says only that Bob changed it.

## 2027-01-08, of commit f7e717d
I found three bugs. None loses data or a fish.

**What I tried,** all on the built server: strangers and a hand on the managers' routes, odd names,
times, numbers and `load`s, paging through ties, 400 racing retries on two copies, and a kill in the
middle of a late entry, followed by its retry. I also drew 1,023 farms, with every kind of entry,
late, amended and voided. Their 2,244 proposals were whole loads, were accepted as sortings, and left
a warning only on pens in `still_crowded`. Their 5,231 corrected histories added up, and redoing the
estimates changed nothing. The large journals below were copied into the `entry` table, and then
worked out by amending the oldest entry.

### Bugs
1. **A restocked pen takes the growth rate of fish that are gone, and gets a false warning.**
   - Input: P and Q have limits of 1,500 kg. On 2026-03-01, stock P with 10,000 fish of 50 kg, and
     feed it 2.5 kg on each of ten days. On 03-11 harvest 10,000 fish of 72 kg, with `empties_pen`
     false. On 09-17 stock P with 4,000 fish of 1,000 kg.
   - Right: 1% a day, no warning and no move. NOTES.md says that this stocking ends the old fish, so
     none are combined, and that the rate is 1% before the first feeding. That's what P shows if
     it's emptied first.
   - Got: P lists only the new group, but `daily_growth_percent` is 3.88. `/warnings` gives it 12
     days, and `/proposal` moves 2,000 fish to Q. Recording 10,000 deaths in place of the harvest
     gives the same rate and warning. They last until a second day is fed.
2. **An account's token can't be replaced while its late entry is being worked out.**
   - Input: 50 pens, each with two feedings and a count of deaths a day for a year. An account
     records deaths that are 11 months late. Meanwhile the admin sends `POST /accounts/:id/token`
     for that account.
   - Right: 201 at once. README.md says that "the other routes don't wait", and this is the only way
     to shut out a lost token.
   - Got: it waited 3.9 s, until the entry was done, while `/warnings` took 10 ms. On two years of
     the farm in bug 3, it waited 30 s and got 503.
3. **Where groups are often mixed, a late entry takes a minute, and the oldest can't be amended.**
   - Input: 50 pens in five rows of ten, none ever emptied, with the daily entries of bug 2 and a
     sample every 14 days. Each pen of the first row gets 20,000 fish every 60 days. Every 21 days,
     half of each pen moves to a random pen in the next row, or is harvested from the last. Pens in
     the last row come to hold about 70 groups.
   - Right: README.md gives 2 seconds for an entry that's 11 months late on 50 pens, and says to
     amend the oldest entry to redo the estimates. Without mixing, that late entry took 4 s here.
   - Got: with two years of records (106,000 entries), it took 48 s, and every other entry waited.
     Amending the oldest entry took 70 s, and 267 s with five years. With seven (391,000 entries) it
     got 503 after five minutes, so those estimates can't be redone.

### For the owner to decide
Each of these follows README.md or NOTES.md, but could hurt a user. The worst come first.

- **Should a weighed move shrink to its pen's estimate?** A pen's estimate is down to 10 fish. It's
  emptied into Q, whose limit is 500 kg, by a move of 800 fish and 400 kg that isn't `counted`. Q
  shows 10 fish of 5 kg, with no `has_uncounted_fish`, and a proposal then sends it 793 more, of
  397 kg. If the estimate had run out, Q shows 0 kg, and has no warning even at twice its limit.
- **Should a gap in the feed records hide a warning?** A pen of 2,500 kg has a limit of 3,000, and a
  warning in 19 days. Its feed is first recorded 40 days after stocking, at 28 kg a day. On the
  second day its rate falls to 0.14%, and the warning goes, though the fish are gaining 1% a day. A
  gap of 20 days in the records of a fed pen does the same.
- **Should a pen with an old weight be sent fish?** Q, with a limit of 3,000 kg, is stocked with
  2,000 fish of 300 g, and has no feed or samples recorded. A part harvest takes 500 at 2 kg each,
  so the rest weigh about 3,000 kg. Q shows 450 kg, and a proposal sends it 4,297 fish of 320 g.
- **Should feed conversion count a group with no recorded feed?** A hatchery has two groups that
  each gained 4,500 kg. One has 4,950 kg of feed recorded, and the other none. It shows 0.55, where
  the fed group's is 1.10, and nothing says that feed is missing.
- **Should a stocking end uncounted fish?** Hatchery A's estimate runs out with 500 fish still in
  the pen, which is then stocked with 5,000 of B's. A harvest of 5,500 gives B 110% survival, and
  neither group counts as mixed. If a sorting joins them instead, A's fish hide B's unseen losses.
- **Should a history show a gain when fish only went missing?** Of 10,000 fish in P, 4,000 are
  counted into Q, and 100 more are moved there the next day, by estimate. P yields 5,900 and Q
  3,000. The first stay shows a gain of 573, and Q's one-day stay a loss of 677.
- **Should a few fish set a whole pen's forecast?** A pen's estimate is down to 10 fish, but those
  that are really there get 4 kg of feed a day. In ten days the 10 weigh 4 kg each, and grow 10% a
  day. Emptied into a pen of 4,000 fish, they give it that rate, and a warning in 11 days.
- **Should a few big fish block a proposal?** This bears on the open question in NOTES.md. In the
  ticket's case 1, a `load` of 1,300 moves 5,200 fish. Add 10 fish of 2 kg to P, and there's no
  move, though a load weighs about 420 kg and Q has room for 2,000.
- **Should a count adjust the pen that its fish were split from?** 10,000 fish are split in half by
  estimate. The next day one half is counted as 3,500. The other still shows 5,000, though it may
  have 6,500, which would be over its limit.
