# strata
A Stet package that steers each wave of a survey or simulation toward the groups where more samples
shrink the error most. You give it the groups' sizes and a precision goal for each measure. It says
how many to ask in each group, and learns their spread, cost and response rate from what you report.

Add it to your project with `stet add PATH/TO/THIS/FOLDER survey/strata`.

```stet
import random
import survey/strata { Group, Measure, Survey }

fn main() {
  groups = [Group { name: "homes", size: 9000 }, Group { name: "shops", size: 1000 }]
  var survey = Survey.new(groups, [Measure { name: "kwh", goal: :absolute(2.0) }])
  var rng = random.new(1)

  for _ in 0..20 {
    wave = survey.next_wave(budget: 500)
    if wave.is_empty() { break }
    for request in wave.requests {
      // Ask request.count members, drawn at random from those who haven't been asked.
      (usual, spread) = if request.group == "homes" { (30.0, 8.0) } else { (400.0, 150.0) }
      var answers = List<List<F64>>()  // Each answer has one value for each measure.
      for _ in 0..request.count {
        if rng.chance(0.7) { answers.push([usual + spread * rng.normal()]) }
      }

      nonresponses = request.count - answers.size
      survey.report(request.group, answers, nonresponses, cost: 5 * request.count)
    }
  }

  kwh = survey.estimate("kwh")
  Console.print("{kwh.mean.to_fixed(1)} ± {kwh.margin.to_fixed(1)}, {survey.outlook()}")
}
```

demo/main.stet is a longer example, with two measures. Run it with `stet run demo/main.stet`.

## The calls
| Call | What it does |
|-|-|
| `Survey.new(groups, measures, confidence = 0.95)` | Starts a survey. |
| `next_wave(budget)` | Returns a whole number of requests for each group, their cost, and whether that's all that the survey needs. It changes nothing, so report one wave before you plan the next. |
| `report(group, answers, nonresponses, cost)` | Records what came back. It can also bring in a pilot study, or replay an earlier run's reports. |
| `estimate(measure)` | Returns the weighted `mean`, its `margin` and its `standard_error`. It fails until every group has an answer. |
| `add_segment(segment)` | Adds a named set of groups, with or without goals of its own. See Segments, below. |
| `segment_estimate(segment, measure)` | Returns the same for a segment, with a `goal_margin` if it has a goal. It fails until each of the segment's own groups has an answer. |
| `goals()` | Lists every goal, with its segment, measure, estimate and state: `:no_estimate`, `:met`, `:out_of_reach`, `:too_early` or `:on_track`. |
| `outlook()` | Returns `:done`, or `:on_track` with the expected remaining cost, or else `:too_early`, `:out_of_reach` or `:no_estimate`. |
| `groups()` | Returns each group's weight, counts, response rate, cost per answer, means and spreads. |

A `Group` may also have a `minimum` number of answers (10 unless you say), a `cost_guess`, a
`response_guess`, a `max_cost` and a `wave_limit`. A `Measure`'s goal is `:absolute(2.0)` or
`:relative(0.05)`. Give a yes or no as 1 or 0, with `spread_guess: 0.5`.

## Wave limits
If a group can take only so many requests in one wave, give it a `wave_limit` of at least 1 when you
set up the survey. A group has none unless you say.

```stet
shops = Group { name: "shops", size: 1000, wave_limit: 40 }
```

- **No wave asks the group for more,** and the limit starts afresh with each wave. A report may be
  larger, such as a pilot study's.
- **What it cuts off waits for a later wave,** so the wave isn't `:complete`. The money that it frees
  goes to what the other groups need, but none is asked to make up for it.
- **Minimums still come first.** While a limit keeps a group from its minimum, the wave is
  `:short_of_minimums`, and no group gets extra, whatever the budget. Nor does any while a limit cuts
  the requests that a minimum needs to allow for nonresponse, though that wave is `:partial`.
- **It changes only waves,** and no estimate, price, outlook, remaining cost or goal's state.

## Segments
A segment is a named set of groups that you publish figures for, such as a region or a kind of
customer. Segments may overlap, and you can add one at any time.

```stet
import survey/strata { Segment, SegmentGoal }

survey.add_segment(Segment {
  name: "South",
  groups: ["south homes", "south shops"],
  goals: [SegmentGoal { measure: "kwh", goal: :relative(0.05) }],  // Leave this out for no goals.
})

south = survey.segment_estimate("South", "kwh")
Console.print("South: {south.mean.to_fixed(1)} ± {south.margin.to_fixed(1)}")
for goal in survey.goals() {
  Console.print("{goal.segment else "overall"}, {goal.measure}: {goal.state.name}")
}
```

- **It's estimated as if its groups were the whole population,** and a relative goal is a fraction of
  its own mean. But a group that borrows a variance still borrows from the whole survey.
- **Its goals count just as the overall ones do,** in waves, the remaining cost and the outlook. So a
  survey that was done may stop being done. When the outlook is bad, `goals()` says which goal is why.
- **A group only gets extra requests for a goal that covers it.** Goals that overlap are planned
  together, since one answer counts for them all. So a new goal can shift requests among their groups,
  and raise those to a group that it doesn't cover itself.
- **A short budget takes the unmet goals forward together,** each toward about the same share of the
  answers that it should end with. Within one goal, money goes first where it shrinks the error most.
- **A group that's used up with no answer** leaves no estimate overall or in its segments, and the
  outlook stays `:no_estimate`. Waves go on toward the other segments' goals, so run them until one
  is empty.
- **Each bar has its own confidence.** Of twenty 95% bars, expect about one to miss.

## Using it well
- **Costs** are whole numbers in a unit of yours. Prices are rounded up, so choose a small one, such
  as cents.
- **A budget holds at the prices known so far.** To make it hold for the real bill, give each group
  a `max_cost`. Prices come from the reported costs, or from the `cost_guess` until a group has spent
  something.
- **Report a pilot study first,** at a cost of 0. It then counts for everything but cost. A free
  report that comes after a paid one lowers the group's price. So does a first cost that's reported
  with no members, since it's taken as the bill for everyone before it.
- **A budget that's short of the minimums evens out the answers that are expected,** not the requests.
  Each request goes to the group with the fewest, counting half of what it's expected to bring. So of
  two that are level, the one that responds less goes first, and may take the whole budget.
- **Several modest waves beat one large one,** since each is planned from what the others found.
  A budget of about a quarter of the whole cost did well in the simulations below.
- **A wave holds back on a spread that nobody has seen.** While a group goes by a borrowed or guessed
  variance for an unmet goal that covers it, a wave asks it for at most three times as many as so far,
  or for its minimum. So a wave can be `:partial` with budget to spare. Report it, and plan another.
  If the group's `wave_limit` is lower, that applies.
- **For a simulation** that can draw without end, give very large sizes in the groups' proportions.
- **A `spread_guess` is a floor** under every group's spread, which fades after ten answers. So too
  high a guess costs more, since even a steady group is asked until the guess has faded.
- **A group whose answers all agree keeps being asked,** until a rare exception in it could hardly
  matter. If you know that a group is constant, leave it out and add its share yourself.
- **A rounding error isn't a spread.** Answers agree if their spread is at most 1e-14 of the size of
  their mean, as 0.3 and 0.1 + 0.2 do, though `groups()` still shows it. A larger error, or one around
  zero, still counts as a spread, and can end a survey too soon. Round such values, or give a
  `spread_guess`.
- **More answers can widen a bar.** If a group is used up with few answers, then the more the others
  give, the more of the error rests on those few. So waves stop at the goal, and a goal is only
  `:out_of_reach` if the narrowest bar that further requests are expected to give would miss it. Waves
  then go on until it's within a tenth of that. A large minimum, or the answers that another goal
  needs, can still widen a bar past its goal for good.
- **The error bars assume** that those who answer are like those in their group who don't, and that
  a group's answers so far show its real spread. For rare events and long tails they often don't, so
  read the next section.

Planning a wave for 1,000 groups and 10 measures takes some tens of milliseconds, and about twice as
long while any group goes by a borrowed or guessed variance. With 70 segments that cross, and an unmet
goal for every measure in each, it takes about a second. bench/main.stet times both. It can take twice
that if most of those goals cover a group that's used up with a few answers.

## How far to trust an error bar
**If much of the total comes from a few members, the bars can be far too narrow, and `:done` can come
far too soon.** A sample that has missed those members looks both low and steady, and the survey
can't tell. In these simulations, 95% bars held the truth from 95% of the time down to 38%, and a
more extreme population would do worse.

| Values | Goal | Budget of a wave | `minimum` | Bar held the truth | Bar was too low | Cost ÷ ideal |
|-|-|-|-|-|-|-|
| Bell-shaped | ±2 | 1000 | 10 | 95% | 2% | 1.01 |
| Bell-shaped | ±2 | no limit | 10 | 95% | 3% | 1.28 |
| Bell-shaped | ±10 | 50 | 10 | 93% | 3% | 1.33 |
| Bell-shaped | ±10 | 50 | 2 | 88% | 6% | 1.06 |
| Rare yes | ±0.01 | 200 | 10 | 92% | 7% | 1.00 |
| Rare yes | ±0.01 | 200 | 100 | 93% | 7% | 0.99 |
| Rare yes | ±0.01 | 200 | 10, `spread_guess: 0.5` | 95% | 4% | 1.03 |
| Rare yes | ±0.01 | no limit | 10 | 92% | 7% | 1.89 |
| Rare yes | ±0.01 | no limit | 10, `spread_guess: 0.5` | 95% | 5% | 1.22 |
| Mostly 0 | ±1 | 300 | 10 | 62% | 38% | 0.68 |
| Mostly 0 | ±1 | 300 | 100 | 81% | 19% | 0.81 |
| Mostly 0 | ±1 | 300 | 300 | 93% | 6% | 1.04 |
| Mostly 0 | ±1 | 300 | 10, `spread_guess: 100` | 90% | 10% | 1.62 |
| Mostly 0 | ±25% | 300 | 10 | 76% | 24% | 1.02 |
| Mostly 0 | ±1 | no limit | 10 | 59% | 41% | 1.07 |
| Mostly 0 | ±1 | no limit | 10, `spread_guess: 100` | 92% | 8% | 1.82 |
| Long tail | ±40 | 300 | 10 | 38% | 62% | 0.24 |
| Long tail | ±40 | 300 | 300 | 84% | 16% | 0.54 |

Each row is 2,000 whole surveys, so its shares are good to about two points. The ideal is what the
goal would cost with every spread, cost and response rate known beforehand, and a cost below it means
that surveys stopped too soon. study/main.stet prints the table, and you can put your own case there.

- **Bell-shaped** is three groups whose spreads are 4, 20 and 200. Surveys cost within 5% of the
  ideal only when they take several waves and need far more than the minimums. With a budget that
  never binds, most of the money is committed on the strength of ten answers a group, and they cost
  about 1.3 times the ideal. A `minimum` far below 10 makes even these bars too narrow.
- **Rare yes** is a yes in 1% of 900,000 members and in 20% of 100,000. Give a yes or no
  `spread_guess: 0.5`, since a group with only noes otherwise goes by the other groups' spread. With
  no limit on the budget, that also costs less.
- **Mostly 0** is like errors in an audit. Groups of 90,000, 9,000 and 1,000 have an error in 3%, 5%
  and 10% of their members, exponential with means of 20, 200 and 2,000. Set each group's `minimum`
  high enough to expect about ten amounts that aren't 0. A `spread_guess` helps too, but 100 is
  far above the largest group's real spread of 5, so it costs more. The goal of ±25% is
  `:relative(0.25)`, and its bars are too narrow as well.
- **Long tail** is lognormal with a sigma of 2, where the top 2% of a group hold about half of its
  total. A high `minimum` isn't enough. If you can tell beforehand who the largest members are, make
  them a group of their own, with its size as its `minimum`.

### A segment's bar
A segment's bar rests on fewer answers, so the same warning holds for it. Each row here is for the
bar of the segment that it names, over 2,000 surveys. The cost is the whole survey's, and the ideal is
the cheapest way to meet all of its goals together.

| Values | Overall goal; segment | Budget of a wave | `minimum` | Segment's bar held the truth | Bar was too low | Cost ÷ ideal |
|-|-|-|-|-|-|-|
| Poll | ±0.03; smallest with no goal | 400 | 10, `spread_guess: 0.5` | 96% | 2% | 1.01 |
| Poll | ±0.03; smallest ±0.08 | 400 | 10, `spread_guess: 0.5` | 93% | 3% | 1.02 |
| Crossed | ±3; South ±5 | 100 | 10 | 95% | 3% | 1.02 |
| Crossed | ±3; Shops ±12 | 100 | 10 | 95% | 3% | 1.02 |
| Crossed | ±3; South ±5 | no limit | 10 | 95% | 2% | 1.11 |
| Village, bell-shaped | ±5; village ±5 | 100 | 10 | 95% | 2% | 1.13 |
| Village, bell-shaped | ±5; village ±10 | 100 | 10 | 94% | 3% | 1.21 |
| Village, rare yes | ±0.05; village ±0.05 | 100 | 10 | 86% | 14% | 1.18 |
| Village, rare yes | ±0.05; village ±0.05 | 100 | 10, `spread_guess: 0.5` | 98% | 2% | 1.26 |
| Village, long tail | ±100; village ±30 | 100 | 10 | 53% | 47% | 0.49 |

- **Poll** is a yes or no in eight regions, of 400,000 members down to 15,000. In its second row, every
  region has a goal of ±0.08.
- **Crossed** is two regions by two kinds, of 8,000, 1,000, 800 and 200 bell-shaped members. Each row
  has both South's goal and Shops', which share the smallest group.
- **Village** is a segment of one small group, of 200 members, beside a group of 20,000 that's like it.
  These surveys take only some tens of answers a group, so they cost more over the ideal. The rare yes
  is 5% of members, and needs its `spread_guess`. The long tail is as above, and its bar can't be
  trusted, so give such a group its size as its `minimum`.

## What's proved
These hold for every call that returns. They limit what a wave may ask, and say when a survey is done.
**No proof says that a bar holds the truth, that a `:complete` wave will meet the goals, or that a goal
which is `:out_of_reach` can't be met.** A `:complete` wave can miss a goal whose bar is widened by
the answers that another goal needs, and REVIEWS.md has such a case.

**Waves.** A group's *padded minimum* is the requests that it needs to reach its minimum, allowing for
nonresponse. Its *planned need* is what the package expects the goals to take from it. The sizes of
both are only tested.
- A wave's requests, at their prices, add up to no more than its budget. If every group has a
  `max_cost` and keeps to it, so does the real bill.
- A group's price is its average cost, rounded up, or its `cost_guess` until it has paid for a member.
  It's raised to the group's `max_cost`, and is at least 1. The average leaves out the members who
  were reported before the group's first cost, unless that cost came with no members.
- A wave never asks a group for more members than it has left, or for more than its `wave_limit`.
- Minimums come first. A wave is `:short_of_minimums` exactly when it asks some group for fewer than
  the answers that it lacks for its minimum, and doesn't ask everyone left there. That group is then at
  its `wave_limit`, or the rest of the budget can't buy it one more request. And no group is asked for
  more than it lacks.
- Padding comes next. Only a lack of money, its own `wave_limit`, or a wave that's
  `:short_of_minimums`, keeps a group from its padded minimum.
- No group is asked for more than its padded minimum until the wave asks every group for its own, and
  every group has an answer or nobody left. Even then, a goal that has an estimate must cover the
  group. That this goal has to be an unmet one is only tested.
- No group is asked for more than its planned need, or its padded minimum if that's more. A wave that
  asks any group for less than either isn't `:complete`.
- While a group goes by a borrowed or guessed variance for an unmet goal that covers it and has an
  estimate, a wave asks it for at most three times as many as so far, or for its padded minimum if
  that's more. That no more is held back is only tested.

**Estimates.** The size of a margin is only tested, apart from what's said here.
- The overall mean is the sum of the groups' means, each weighted by its size over the population's.
  `groups()` shows those weights, and no report changes a size.
- A segment's mean is the sum of its groups' means, each weighted by its size over the segment's. Its
  estimate fails exactly for an unknown name, or while one of its own groups has no answer.
- The outlook is `:done` exactly when every group has an answer, every group has its minimum or has
  nobody left, and every margin that has a goal, overall or in a segment, is within it.
- A group with n answers never counts as having a variance below `spread_guess`² × min(1, 10 / n),
  whatever those answers are.
- An overall standard error is 0 exactly when every member of every group has answered, in groups of
  up to 2^53 - 1 answers.
- Until they all have, a measure with no `spread_guess`, and whose answers agree within every group,
  has an infinite overall margin, and the outlook isn't `:done`.
- A group whose answers agree counts as having no spread of its own. If there's one to borrow, its bar
  goes by at least that, fading after ten answers.

**Setups, reports and segments.** A report or a segment that's refused changes nothing.
- A setup is refused exactly when it has no groups or no measures, repeats a name, or has a number
  out of range. Otherwise the survey has the groups, measures and confidence that you gave, and
  keeps them.
- A report is refused exactly when its group is unknown, it has more members than are left, an answer
  doesn't have one value for each measure, or a number is out of range.
- An accepted report adds its answers, nonresponses and cost to the counts of the group that it
  names, and changes no other group. Every value goes once into its measure's running mean and spread,
  by Welford's method. How little that method loses to rounding is only tested.
- A segment is refused exactly when it repeats a segment's name, has no groups, names an unknown group
  or measure, names either twice, or has a goal that isn't finite and above 0. Otherwise it has the
  groups and goals that you gave.
- Adding a segment changes no overall estimate, and no other segment's. One with no goals leaves the
  groups, the measures and every goal as they were. That it then changes no wave or outlook is only
  tested.

## What's only tested
- Means, spreads and error bars, overall and in segments, against a plain version that keeps every
  answer, and against textbook formulas and tables. That includes the size of what's borrowed, and that
  rounding errors change no margin, wave or outlook.
- Response rates, costs per answer, the remaining cost, the outlooks other than `:done`, the list of
  goals, and which error a refusal gives.
- That a wave asks for any extra at all, and, unless it holds back or meets a limit, for just enough
  to meet every goal at the survey's confidence. Also that plans expect a borrowed or guessed variance
  to fade, and that a wave which asks for all that's needed is `:complete`.
- That a wave limit changes nothing but waves, that it raises no group's planned need, that one which
  cuts nothing off changes nothing at all, and that the money it frees is spent once every group has
  its minimum. These are tested against the same survey with no limits.
- That the extra requests go where they help most, against Cochran's formula. The first table has
  what whole surveys with one measure cost, and test/readme_figures.sh checks its figures. Several
  measures are balanced only approximately, and their order can change a survey's cost by a few
  percent. With ten answers a group, two measures are tested to cost no more than giving each group
  the most that either would by itself.
- That a goal is out of reach only if no wave would meet it, and that its wave then comes within a
  tenth of the best margin. On small surveys, the best is tested to be within 0.5% of what trying
  every wave finds. It can be further off where groups have just one answer.
- That a short budget takes each goal to about the same share of its answers, and that a goal which
  shares no group spends its part as it would alone.
- That where groups tie, the earlier ones get the last requests, and only as many as are needed.
- That a group which has answered in full changes no wave by its cost, or by a spread that nobody
  borrows. Also that a small, wild group doesn't skew the others' shares once it's used up, or when
  it's about to be.
- That goals whose groups overlap are all met by one plan, where more answers widen no bar. With ten
  answers a group, it's tested to cost no more than planning each goal alone, and with 400, to be
  within 2% of the least that's possible. Also that a goal which shares no group gets what it would
  alone. The second table's figures are checked by slow/segment_figures.sh, which you run by hand.
- That extreme sizes, costs and values cause no panic. Indexes and sums that aren't proved safe are
  checked at run time.
