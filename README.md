# strata
This Stet package helps you estimate an average by asking a sample, at the least cost. You divide the
population into groups, such as homes and shops, and say how precise the answer has to be. The package
tells you how many to ask in each group. From what you report, it learns how much each group varies,
what it costs and how often it responds, and it steers your effort to where that helps most.

**If much of the total comes from a few members, its error bars can be far too narrow.** Read
[the warning on long tails](#the-warning-on-long-tails) before you rely on one.

## The words it uses
- A **group** is a part of the population whose size you know. Its weight in an estimate is its share
  of the members, however often it's sampled.
- A **measure** is something that you want the average of. An answer has a value for every measure.
- An **error bar** is the range around an estimate that should hold the true average, 95% of the time
  unless you choose another confidence. Its **margin** is how far it reaches on each side.
- A **goal** is the widest margin that you'll accept. It's an amount, such as `:absolute(2.0)`, or a
  fraction of the estimate, such as `:relative(0.05)`.
- A **wave** is one round of requests, within a budget that you give.
- A group's **minimum** is the number of answers that it must have, over all waves, before any group
  gets extra. It's 10 unless you say.
- A group's **spread** is the standard deviation of its answers. A group whose answers all agree, or
  that has only one, borrows a spread from the others.

## Running a survey
Add the package to your project with `stet add PATH/TO/THIS/FOLDER survey/strata`. Then plan a wave,
ask those members, report what came back, and repeat until a wave is empty. This program makes up its
answers, where yours would collect them.

```stet
import random
import survey/strata { Group, Measure, Survey }

fn main() {
  groups = [Group { name: "homes", size: 9000 }, Group { name: "shops", size: 1000 }]
  var survey = Survey.new(groups, [Measure { name: "kwh", goal: :absolute(2.0) }])
  var rng = random.new(1)

  loop {
    wave = survey.next_wave(budget: 1000)
    if wave.is_empty() { break }
    for request in wave.requests {
      // Ask request.count members, drawn at random from those who haven't been asked.
      (usual, spread) = if request.group == "homes" { (30.0, 8.0) } else { (400.0, 150.0) }
      var answers = List<List<F64>>()  // Each answer has one value for each measure.
      for _ in 0..request.count {
        if rng.chance(0.7) { answers.push([usual + spread * rng.normal()]) }
      }

      nonresponses = request.count - answers.size
      survey.report(request.group, answers, nonresponses, cost: 5 * request.count)
    }

    asked = wave.requests.map(request => "{request.count} {request.group}").join(" and ")
    Console.print("asked {asked}: {survey.outlook()}")
  }

  kwh = survey.estimate("kwh")
  Console.print("kwh: {kwh.mean.to_fixed(1)} ± {kwh.margin.to_fixed(1)}")
}
```

The true average is 67, and the program prints this:

```text
asked 10 homes and 10 shops: on track, with about 1260 to spend
asked 95 homes and 105 shops: on track, with about 1030 to spend
asked 54 homes and 146 shops: on track, with about 185 to spend
asked 0 homes and 37 shops: on track, with about 90 to spend
asked 2 homes and 16 shops: on track, with about 20 to spend
asked 0 homes and 4 shops: done
kwh: 66.9 ± 2.0
```

A wave is also empty when its budget is too small or a goal can't be met, so check that the outlook is
`:done` at the end. demo/main.stet is a longer example, with two measures.

| Call | What it does |
|-|-|
| `Survey.new(groups, measures, confidence = 0.95)` | Starts a survey. |
| `next_wave(budget)` | Returns each group's requests, their cost, and whether that's all that's needed: `:complete`, `:partial` or `:short_of_minimums`. It changes nothing, so report one wave before you plan the next. |
| `report(group, answers, nonresponses, cost)` | Records what came back, from a wave or from a pilot study. |
| `estimate(measure)` | Returns the `mean`, `margin` and `standard_error`. It fails until every group has an answer. |
| `outlook()` | Returns `:done`, or `:on_track` with the expected remaining cost, or else `:too_early`, `:out_of_reach` or `:no_estimate`. |
| `groups()` | Describes what's known of each group. |
| `goals()` | Lists each goal with its estimate and state, which shows why an outlook is bad. |
| `add_segment(segment)` | Adds a segment, at any time. |
| `segment_estimate(segment, measure)` | Returns a segment's estimate. |

### Getting the most from it
- Costs are whole numbers, and prices are rounded up, so use a small unit such as cents.
- A budget holds at the prices known so far, which start from each group's `cost_guess`. To make it
  hold for the real bill, give each group a `max_cost`.
- Give a group a `response_guess` if you expect many not to answer, and a `wave_limit` if it can take
  only so many requests in one wave.
- Report a pilot study first, at a cost of 0. It then counts for everything but cost.
- Several modest waves beat one large one. A budget of about a quarter of the whole cost did well.
- A measure's `spread_guess` is a floor under every group's spread, which fades after ten answers.
  Too high a guess costs more. Give a yes or no as 1 or 0, with `spread_guess: 0.5`.
- A group whose answers all agree keeps being asked, in case of rare exceptions. If you know that it's
  constant, leave it out and add its share yourself.
- For a simulation that can draw without end, give very large sizes in the groups' proportions.

### Segments
A **segment** is a named set of groups that you want figures for, such as a region. It's estimated as
if its groups were the whole population, so a relative goal is a fraction of its own mean. Segments may
overlap, and needn't have goals. Import `Segment` and `SegmentGoal`, and write:

```stet
goals: List<SegmentGoal> = [SegmentGoal { measure: "kwh", goal: :relative(0.02) }]
survey.add_segment(Segment { name: "Business", groups: ["shops"], goals })
```

A segment's goal **covers** its own groups, and an overall goal covers them all. Waves and the outlook
treat both alike, so a survey that was done may stop being done. Each bar has its own confidence, so
of twenty 95% bars, expect about one to miss.

NOTES.md has the finer rules, such as how a short budget is shared.

## The warning on long tails
**If much of the total comes from a few members, the bars can be far too narrow, and `:done` can come
far too soon.** A sample that has missed those members looks both low and steady, and the survey
can't tell. The bars also assume that those who answer are like those in their group who don't.

In these simulations, 95% bars held the truth from 95% of the time down to 38%, and a more extreme
population would do worse. Each row is 2,000 whole surveys, so its shares are good to about two points.
The ideal is what the goal would cost with everything known beforehand, and a cost below it means that
surveys stopped too soon. study/main.stet prints the table, and you can put your own case there.

| Values | Goal | Budget of a wave | `minimum` | Bar held the truth | Bar was too low | Cost ÷ ideal |
|-|-|-|-|-|-|-|
| Bell-shaped | ±2 | 1000 | 10 | 95% | 2% | 1.01 |
| Bell-shaped | ±2 | no limit | 10 | 95% | 3% | 1.28 |
| Bell-shaped | ±10 | 50 | 10 | 93% | 3% | 1.33 |
| Bell-shaped | ±10 | 50 | 2 | 88% | 6% | 1.06 |
| Rare yes | ±0.01 | 200 | 10 | 92% | 7% | 1.00 |
| Rare yes | ±0.01 | 200 | 100 | 93% | 7% | 0.99 |
| Rare yes | ±0.01 | 200 | 10, `spread_guess: 0.5` | 95% | 4% | 1.03 |
| Rare yes | ±0.01 | no limit | 10 | 92% | 7% | 1.89 |
| Rare yes | ±0.01 | no limit | 10, `spread_guess: 0.5` | 95% | 5% | 1.22 |
| Mostly 0 | ±1 | 300 | 10 | 62% | 38% | 0.68 |
| Mostly 0 | ±1 | 300 | 100 | 81% | 19% | 0.81 |
| Mostly 0 | ±1 | 300 | 300 | 93% | 6% | 1.04 |
| Mostly 0 | ±1 | 300 | 10, `spread_guess: 100` | 90% | 10% | 1.62 |
| Mostly 0 | ±25% | 300 | 10 | 76% | 24% | 1.02 |
| Mostly 0 | ±1 | no limit | 10 | 59% | 41% | 1.07 |
| Mostly 0 | ±1 | no limit | 10, `spread_guess: 100` | 92% | 8% | 1.82 |
| Long tail | ±40 | 300 | 10 | 38% | 62% | 0.24 |
| Long tail | ±40 | 300 | 300 | 84% | 16% | 0.54 |

- **Bell-shaped** is three groups whose spreads are 4, 20 and 200. A `minimum` far below 10 makes even
  these bars too narrow.
- **Rare yes** is a yes in 1% of 900,000 members and in 20% of 100,000.
- **Mostly 0** is like errors in an audit. Groups of 90,000, 9,000 and 1,000 have an error in 3%, 5%
  and 10% of their members, exponential with means of 20, 200 and 2,000. Set each group's `minimum`
  high enough to expect about ten amounts that aren't 0.
- **Long tail** is lognormal with a sigma of 2, where the top 2% of a group hold about half of its
  total. A high `minimum` isn't enough. If you can tell beforehand who the largest members are, make
  them a group of their own, with its size as its `minimum`.

A segment's bar rests on fewer answers, so the same warning holds for it. Each row here is for the bar
of the segment that it names. The cost is the whole survey's, and the ideal meets all of its goals.

| Values | Overall goal; segment | Budget of a wave | `minimum` | Segment's bar held the truth | Bar was too low | Cost ÷ ideal |
|-|-|-|-|-|-|-|
| Poll | ±0.03; smallest with no goal | 400 | 10, `spread_guess: 0.5` | 96% | 2% | 1.01 |
| Poll | ±0.03; smallest ±0.08 | 400 | 10, `spread_guess: 0.5` | 93% | 3% | 1.02 |
| Crossed | ±3; South ±5 | 100 | 10 | 95% | 3% | 1.02 |
| Crossed | ±3; Shops ±12 | 100 | 10 | 95% | 3% | 1.02 |
| Crossed | ±3; South ±5 | no limit | 10 | 95% | 2% | 1.11 |
| Village, bell-shaped | ±5; village ±5 | 100 | 10 | 95% | 2% | 1.13 |
| Village, bell-shaped | ±5; village ±10 | 100 | 10 | 94% | 3% | 1.21 |
| Village, rare yes | ±0.05; village ±0.05 | 100 | 10 | 86% | 14% | 1.18 |
| Village, rare yes | ±0.05; village ±0.05 | 100 | 10, `spread_guess: 0.5` | 98% | 2% | 1.26 |
| Village, long tail | ±100; village ±30 | 100 | 10 | 53% | 47% | 0.49 |

- **Poll** is a yes or no in eight regions, of 400,000 members down to 15,000. In its second row, every
  region has a goal of ±0.08.
- **Crossed** is two regions by two kinds, of 8,000, 1,000, 800 and 200 bell-shaped members. Each row
  has both South's goal and Shops', which share the smallest group.
- **Village** is a segment of 200 members, beside a group of 20,000 that's like it. The rare yes is 5%
  of members. The long tail is as above, so give such a group its size as its `minimum`.

## Known limits
- The answers that one goal needs can widen another's bar. So a `:complete` wave can miss that goal,
  and the remaining cost leaves that out.
- A group with one answer borrows its spread, however unlike the others it is. With one answer a group
  and a `spread_guess`, the remaining cost can be far too low.
- A group that has answered in full still lends its spread.
- A group that never answers is asked for about eleven times as many each wave.
- A setup fee counts in a group's price, and a late bill lowers the price.
- With a segment for each group and ten goals in each, planning takes about 6 seconds for 1,000
  groups, and 50 for 10,000. With 1,000 groups and 10 measures, it takes about a second for 70 segments
  that cross, and some tens of milliseconds for none. bench/main.stet times those two.

## What's proved
These hold for every call that returns. **No proof says that a bar holds the truth, that a `:complete`
wave will meet the goals, or that a goal which is `:out_of_reach` can't be met.**

**Waves.** A group's *padded minimum* is the requests that it needs to reach its minimum, allowing for
nonresponse. Its *need* is what the goals are expected to take from it. Their sizes are only tested.
- A wave's requests, at their prices, add up to no more than its budget. If every group has a
  `max_cost` and keeps to it, so does the real bill.
- A group's price is its average cost per request, rounded up and leaving out a free pilot, or its
  `cost_guess` until it has paid for a member. It's raised to any `max_cost`, and is at least 1.
- A wave never asks a group for more members than it has left, or for more than its `wave_limit`.
- Minimums come first. A wave is `:short_of_minimums` exactly when it asks some group for fewer than
  it lacks, though it has more members left. Only a lack of money or that group's `wave_limit` causes
  this, and then no group is asked for more than it lacks.
- In any other wave, only a lack of money or its own `wave_limit` keeps a group from its padded minimum.
- No group gets more than its padded minimum until every group gets its own, and has an answer or
  nobody left. Even then, a goal that has an estimate must cover it.
- No group is asked for more than its need, or its padded minimum if that's more. So a wave may leave
  budget unspent. One that asks any group for less than either isn't `:complete`.
- While a group goes by a borrowed or guessed spread for an unmet goal that covers it and has an
  estimate, a wave asks it for at most three times as many as so far, or for its padded minimum if
  that's more.

**Estimates.** The size of a margin is only tested, apart from what's said here.
- A mean is the sum of its groups' means, each weighted by its share of their members. It's given
  exactly when the names are known and each of those groups has an answer.
- The outlook is `:done` exactly when every group has an answer, every group has its minimum or has
  nobody left, and every margin that has a goal is within it.
- A group with n answers never counts as having a variance below `spread_guess`² × min(1, 10 / n).
- A group whose answers agree has no spread of its own. If there's one to borrow, its bar goes by at
  least that, fading after ten answers.
- An overall standard error is 0 exactly when every member has answered, in groups of fewer than 2^53
  answers. Until then, a measure with no `spread_guess`, whose answers agree within every group, has an
  infinite overall margin, and the outlook isn't `:done`.

**Setups, reports and segments.** A report or a segment that's refused changes nothing.
- A setup or a segment is refused exactly when it has no groups, repeats a name, names something
  unknown or has a number out of range, or when a setup has no measures. Otherwise it's kept as given.
- A report is refused exactly when its group is unknown, it has more members than are left, an answer
  doesn't have one value for each measure, or a number is out of range. Otherwise it's counted in full,
  for that group alone.
- Adding a segment changes no other estimate, and one with no goals changes no group, measure or goal.

## What's only tested
- Means, spreads and error bars agree with textbook formulas, and with a plain version that keeps
  every answer. Rounding errors in answers that agree change no margin, wave or outlook.
- Response rates, costs per answer, the remaining cost, the outlooks other than `:done`, the list of
  goals and the reason for a refusal are right in the cases that were tried.
- Apart from the known limits, a wave asks for just enough to meet the unmet goals, and is `:complete`,
  unless the budget, a `wave_limit` or a borrowed or guessed spread holds it back.
- Extra requests go where they help most. With ten answers a group, goals that overlap cost no more than
  planning each alone, and with 400, they're within 2% of the least. Several measures are balanced only
  approximately, so their order can change a survey's cost by a few percent.
- A goal is out of reach only if no wave would meet it. On small surveys, the best margin is found to
  within 0.5%, though it can be further off where groups have just one answer.
- A `wave_limit` changes nothing but waves, and one that cuts nothing off changes nothing at all. A
  segment with no goals changes no wave or outlook.
- The rules in NOTES.md on ties, short budgets, fading spreads and groups that are used up hold.
- Extreme sizes, costs and values cause no panic. What isn't proved safe is checked at run time.

test/readme_example.sh checks the example and what it prints, and test/readme_figures.sh the first
table. slow/segment_figures.sh checks the second, and is run by hand.
