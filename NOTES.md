# Notes

## Open questions about the spec
- **What does a budget limit, when costs are still being learned?** We take it to limit the wave's
  cost at the prices known when it's planned. The real bill can be higher if requests turn out
  dearer. A group that has a `max_cost` is priced at that, so its real bill can't be.
- **What is a group's minimum?** We take it to be a number of answers over the whole survey, and not
  of requests in each wave. So a group that hardly answers, or costs more than a whole budget,
  holds up every other group's extra until it has its minimum or has nobody left.

## Rules that must always hold
1. A wave never costs more than its budget.
2. A wave never asks a group for more members than it has left.
3. Every group gets its minimum before any gets extra.
4. Oversampling a group never changes its weight in the overall estimate.
5. A report that's refused changes nothing, and one that's accepted is counted in full.
6. I'm never told that I'm done while an error bar is wider than its goal.
