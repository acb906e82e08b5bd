# Notes

## Open questions about the spec
- Which goal should give way when the answers that one needs would widen another's bar past its goal?
  For now the one that needs more gets them, even if it's out of reach itself, and even where a dearer
  mix might have met both. Each is on track by itself, so the other only shows as out of reach later.

## Rules that must always hold
1. A wave never costs more than its budget, at the prices known when it's planned. That holds for the
   real bill only with `max_cost`.
2. A wave never asks a group for more members than it has left.
3. Every group gets its minimum before any gets extra.
4. Oversampling a group never changes its weight in the overall estimate.
5. A report that's refused changes nothing, and one that's accepted is counted in full.
6. I'm never told that I'm done while an error bar, overall or a segment's, is wider than its goal.
7. Until I've paid for something in a group, its price is never below my `cost_guess`.
8. No answers, however close together, take a group's variance below what my guess allows for that
   many.
9. Holding back for a stand-in never keeps a group from its minimum.
10. A group's weight in a segment is its share of the segment's members, however much it's sampled.
11. Adding a segment changes no other estimate, and one with no goals changes no wave or outlook. An
    addition that's refused changes nothing.
12. No wave asks a group for more than its wave limit, even for its minimum.
13. Answers that agree never count as a spread in an error bar.
14. Unless another group borrows it, the spread of a group that has answered in full changes no wave.
    Nor does its cost.
15. A goal is never out of reach just because asking everyone would miss it.

## Other rules
- Bars needn't hold their confidence for every rare event or long tail, so long as README.md gives
  the figures. Rule 6 is about the bar that's reported.
- A minimum counts answers over the whole survey. So a group that hardly answers, costs more than
  a whole budget, or has too low a wave limit, holds up every other group's extra until it has its
  minimum or has nobody left. So does a limit that only cuts the padding for nonresponse.
- An overall goal *covers* every group, and a segment's goal covers that segment's groups. Waves, the
  remaining cost and the outlook treat both alike.
- A group that's used up with no answer means no estimate, overall and in its segments, and the
  outlook says so. The goals that cover it ask for nothing and hold nothing back, and waves go on
  toward the others.
- A segment's estimate is worked out as if its groups were the whole population, and a relative goal
  is a fraction of its own mean. But a group has the same variance in every bar, so it borrows from
  the whole survey.
- All goals are planned together, as cheaply as is practical. A group only gets extra requests for an
  unmet goal that covers it, but a new goal can shift requests among the groups of goals that overlap,
  even to groups that it doesn't cover. An unmet goal that shares no group with another unmet one gets
  what it would alone, within 2% or one request.
- A member is asked once. A nonresponse uses them up, and can't become an answer later.
- An answer has a value for every measure. A value beyond ±1e100 is refused, as its square could
  overflow a sum.
- Sizes, minimums, wave limits, cost guesses and maximum costs are at least 1, and so is every price.
- A budget goes first to the bare minimums, then to padding them for nonresponse, and then to the
  goals. Short of the minimums, each request goes to the group that's expected to have the fewest
  answers, counting half of what that request is expected to bring. So of two that are level, the one
  that responds less goes first. If they still tie, the earlier group does.
- While a group with members left has no answer, a wave asks only for minimums. A wave never asks for
  more than the goals are expected to need, so it may leave budget unspent.
- Where groups tie, the earlier ones get the last requests, and only as many as the goals are expected
  to need. The remaining cost counts just those. Groups that differ only by rounding tie too.
- A group's response rate counts its guess as one request.
- A group's *free start* is the members in its reports before the first that costs more than 0. They
  count for everything but cost. If that first cost comes in a report with no members, it's the bill
  for those before it, and there's no free start.
- A group's cost per request is its `cost_guess` until it has spent something and a member has been
  reported. Then it's the spending over the members since the free start, later free reports included.
  Prices, cost per answer, steering and the remaining cost all go by it.
- A group's answers *agree* if their spread is at most 1e-14 of the size of their mean, and otherwise
  they *differ*. Answers that agree count just as equal ones do, except in `groups()`.
- A group with one answer, or whose answers all agree, borrows the typical variance of the groups
  whose answers differ, or the measure's guess if that's larger. It borrows less after ten answers.
- Whether or not its n answers differ, a group's variance in the bar is never below
  `spread_guess`² × min(1, 10 / n). `groups()` shows the answers' own spread, and only that is lent.
- A group has a *stand-in* for a measure while its bar goes by a borrowed or guessed variance. Plans
  and the remaining cost expect it to fade, by min(1, 10 / n), over the answers that they plan for,
  but never below the group's own variance. Within a goal, a short budget goes by today's variances.
- While a group has a stand-in for an unmet goal that covers it, a wave asks it for at most three
  times as many as it has been asked in all, or for its minimum padded for nonresponse if that's more.
  What's held back raises no other group's need. The remaining cost still counts it, and the wave's
  funding is `:partial`.
- A group that goes by its own spread is asked for all that it needs, budget and wave limit allowing.
- A group's *wave limit* starts afresh with each wave, and is on what's asked, not on what's reported.
  Where a stand-in also holds the group back, the lower of the two applies.
- Money that a wave limit frees is spent as any other budget is, but raises no other group's need. A
  limit that cuts nothing off changes nothing, and none changes an estimate, a price, the outlook,
  the remaining cost or the list of goals.
- A wave that a limit cuts short is `:partial`. If the limit cuts into a bare minimum, the wave is
  `:short_of_minimums`, and the other groups get just their bare minimums, with no padding.
- A group's first answer is no evidence of a spread. While each of a bar's groups has just one, it
  has one degree of freedom, even with a guess or with a variance borrowed from outside its segment.
- A group that looks steadier than the average is steered as if one of its answers had shown the
  average spread. Its error bar doesn't use that. The average leaves out each group that's used up,
  or that the minimums or the goals would use up if every spread were taken as it stands.
- If no group has shown a spread and there's no guess, a margin is infinite, unless every member
  of its groups has answered.
- A standard error is never below about 1e-154 until every member has answered, as a smaller
  variance would round to 0. Measure tiny amounts in a smaller unit.
- While a goal's margin is infinite, the outlook is `:too_early`, unless another goal is out of reach or
  nobody is left in its groups. Once all the minimums are met, each wave asks every group that its goal
  covers for as many again, budget and wave limit allowing.
- It's also `:too_early` while an unmet relative goal's error bar spans zero, and each wave then aims
  to divide the margin by √2. That ends once the margin is within a tenth of the best that's possible.
- The *best margin that's possible* is the narrowest that further requests are expected to give, found
  as nearly as is practical. Those include the padded minimums, and needn't be everyone. A goal is out
  of reach if that would miss it, and then gets waves until its margin is within a tenth of that best.
- While a group with members left has no answer, the outlook is `:too_early` (or `:no_estimate`, if
  another is used up), even if the list of goals has a segment's as out of reach.
- A short budget takes the unmet goals forward together, each toward about the same share of the
  answers that it should end with, counting just its groups that need more. Within one goal, money goes
  first where it shrinks the error most. No goal goes first for being overall, or for being added first.
  But a group that's only being doubled, for lack of any spread, waits for those that are steered.
- In the list of goals, a goal has no estimate while a group that it covers has no answer. Otherwise
  it's met if its margin is within the goal, even before the minimums are. Otherwise it's what the
  outlook would be if this were the only goal and its groups the only groups.
