# Notes

## Open questions
SPEC.md is silent on these. Each has the answer that the program gives today.

- **What is a group once pens are combined?** It's still one stocking. A mixed pen's deaths,
  harvests and feed are shared among its groups by their estimated parts, so the hatchery comparison
  says how many groups were mixed.
- **Where does a surplus go?** Missing fish are spread over the whole history. Fish can't appear
  along the way, so a surplus is booked just after the stocking, whose own count stays as it was.
- **Is a sorting's count a measurement?** No. SPEC.md calls only stockings and harvests firm, so a
  sorting's numbers are estimates that get corrected. Recorded deaths are kept as they are.

## Rules that must always hold
1. Sorting never creates or loses a fish.
2. Corrections are whole fish, and they add up to the harvest difference.
3. What we counted is never overwritten by an estimate.
4. A proposed move never takes the receiving pen over its weight limit.
5. No pen ever holds fewer than zero fish, in the estimates or in the corrected history.
6. An entry counts once, and a late one gives the same figures as if it had been on time.
