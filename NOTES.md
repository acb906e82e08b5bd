# Notes

## Rules that must always hold
1. A wave never costs more than its budget, at the prices known when it's planned. That holds for the
   real bill only with `max_cost`.
2. A wave never asks a group for more members than it has left, or for more than its wave limit, even
   for its minimum.
3. Every group gets its minimum before any gets extra, and holding back for a stand-in never keeps a
   group from it.
4. A group's weight, overall or in a segment, is its share of the members, however much it's sampled.
5. A report or a segment that's refused changes nothing. A report that's accepted is counted in full.
6. A survey is never done while a bar that it reports, overall or a segment's, is wider than its goal.
7. Until a group has spent something, its price is never below its `cost_guess`.
8. With n answers, however close together, a group's variance in a bar is never below
   `spread_guess`² × min(1, 10 / n).
9. Answers that agree never count as a spread in an error bar.
10. Adding a segment changes no other estimate, and one with no goals changes no wave or outlook.
11. Unless another group borrows it, the spread of a group that has answered in full changes no wave.
    Nor does its cost.
12. A goal is never out of reach just because asking everyone would miss it.

## Other rules
These are the ones that neither SPEC.md nor README.md gives.

### Reports and prices
- Sizes, minimums, wave limits, cost guesses and maximum costs are at least 1, and so is every price.
- A value beyond ±1e100 is refused, as its square could overflow a sum.
- A member is asked once. A nonresponse uses them up, and can't become an answer later.
- A group's response rate counts its guess as one request.
- A group's *free start* is the members in its reports before the first that costs more than 0. They
  count for everything but cost. If that first cost comes in a report with no members, it's the bill
  for those before it, and there's no free start.
- A group's cost per request is its `cost_guess` until it has spent something and a member has been
  reported. Then it's the spending over the members since the free start, later free reports included.
  Prices, cost per answer, steering and the remaining cost all go by it.

### Error bars
- A group's answers *agree* if their spread is at most 1e-14 of the size of their mean, and otherwise
  they *differ*. Answers that agree count just as equal ones do. A larger rounding error, or one around
  zero, counts as a spread and can end a survey too soon, unless there's a `spread_guess`.
- A group with one answer, or whose answers agree, borrows the typical variance of the groups whose
  answers differ, or the measure's guess if that's larger. It borrows less after ten answers. It has
  the same variance in every bar, so in a segment's it still borrows from the whole survey.
- `groups()` shows the answers' own spread, even if they agree. What a guess or a loan adds to a
  group's variance isn't shown, and isn't lent on.
- A group's first answer is no evidence of a spread. While each of a bar's groups has just one, it
  has one degree of freedom, even with a guess or with a variance borrowed from outside its segment.
- If no group has shown a spread and there's no guess, a margin is infinite, unless every member
  of its groups has answered.
- A standard error is never below about 1e-154 until every member has answered, as a smaller
  variance would round to 0. Measure tiny amounts in a smaller unit.

### Minimums and wave limits
- A budget goes first to the bare minimums, then to padding them for nonresponse, and then to the
  goals. While a group with members left has no answer, a wave asks only for minimums.
- A group that hardly answers, costs more than a whole budget, or has too low a wave limit, holds up
  every other group's extra until it has its minimum or has nobody left. So does a limit that only
  cuts the padding for nonresponse.
- Short of the minimums, each request goes to the group that's expected to have the fewest answers,
  counting half of what that request is expected to bring. So of two that are level, the one that
  responds less goes first, and may take the whole budget. If they still tie, the earlier group does.
- A wave limit starts afresh with each wave, and is on what's asked, not on what's reported. Money
  that it frees is spent as any other budget is, but raises no other group's need.
- A wave that a limit cuts short is `:partial`. If the limit cuts into a bare minimum, the wave is
  `:short_of_minimums`, and the other groups get just their bare minimums, with no padding.

### Steering
- All goals are planned together, as cheaply as is practical. A group only gets extra requests for an
  unmet goal that covers it, but a new goal can shift requests among the groups of goals that overlap,
  even to groups that it doesn't cover. An unmet goal that shares no group with another unmet one gets
  what it would alone, within 2% or one request.
- If a group is used up with few answers, more from the others can widen a bar. So waves stop at the
  goal, though a large minimum can still widen a bar past it for good.
- When the answers that one goal needs would widen another's bar past its goal, the one that needs
  more gets them. That's so even if it's out of reach itself, or a dearer mix might have met both.
  Each is on track by itself, so the other's state only changes once the answers are in.
- Where groups tie, the earlier ones get the last requests, and only as many as the goals are expected
  to need. The remaining cost counts just those. Groups that differ only by rounding tie too.
- A short budget takes the unmet goals forward together, each toward about the same share of the
  answers that it should end with, counting just its groups that need more. Within one goal, money goes
  first where it shrinks the error most. No goal goes first for being overall, or for being added first.
  But a group that's only being doubled, for lack of any spread, waits for those that are steered.
- A group that looks steadier than the average is steered as if one of its answers had shown the
  average spread. Its error bar doesn't use that. The average leaves out each group that's used up,
  or that the minimums or the goals would use up if every spread were taken as it stands.
- A group has a *stand-in* for a measure while its bar goes by a borrowed or guessed variance. Plans
  and the remaining cost expect it to fade, by min(1, 10 / n), over the answers that they plan for,
  but never below the group's own variance. Within a goal, a short budget goes by today's variances.
- A wave that holds a group back for a stand-in is `:partial`. What's held back raises no other
  group's need, and the remaining cost still counts it. If the group's wave limit is lower, that applies.

### The outlook and the list of goals
- A group that's used up with no answer means no estimate, overall and in its segments, and the
  outlook says so. The goals that cover it ask for nothing and hold nothing back, and waves go on
  toward the others.
- While a group with members left has no answer, the outlook is `:too_early` (or `:no_estimate`, if
  another is used up), even if the list of goals has a segment's as out of reach.
- While a goal's margin is infinite, the outlook is `:too_early`, unless another goal is out of reach or
  nobody is left in its groups. Once all the minimums are met, each wave asks every group that its goal
  covers for as many again, budget and wave limit allowing.
- It's also `:too_early` while an unmet relative goal's error bar spans zero, and each wave then aims
  to divide the margin by √2. That ends once the margin is within a tenth of the best that's possible.
- The *best margin that's possible* is the narrowest that further requests are expected to give, found
  as nearly as is practical. Those include the padded minimums, and needn't be everyone. A goal is out
  of reach if that would miss it, and then gets waves until its margin is within a tenth of that best.
- In the list of goals, a goal has no estimate while a group that it covers has no answer. Otherwise
  it's met if its margin is within the goal, even before the minimums are. Otherwise it's what the
  outlook would be if this were the only goal and its groups the only groups.
