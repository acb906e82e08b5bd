# Reviews
Of the bugs below, 3 and 4 are still open. Bugs 1, 2, 6, 7 and 8 are fixed, and for 5 and 9 the notes
were corrected. Of the owner's questions, a rounding error no longer counts as a spread, and it's
settled that a wave limit can hold up the other groups.

## 2027-01-09, of 2abec47
I called the package from a separate program, by `stet add`, and tried:
- the README's example, the demo, the benchmark and the ticket's first survey at seven wave limits
- 40,000 random surveys with up to three measures and four segments, against error bars worked out
  apart from the package. The bars all agreed. For 10,000, I also searched for a cheaper plan.
- 2,000 whole surveys with limits, guesses and nonresponse (48,000 waves), each beside its twin with
  no limits. None panicked or stalled, and I found no fault in wave limits.
- up to 20,000 groups, 100 measures or 10,000 segments, and segments that nest, repeat or cross

Unless a case says otherwise, it has one measure and the defaults, each member reported costs 1, and
the budget is 1,000,000.

### Bugs, worst first
**1. A goal that thirty more answers would meet is called out of reach, and waves stop.**
- Input: the goal is ±3. Homes has 995 members, and has reported ten 20s and ten 40s. Plants has 5,
  and has reported a 400, a 600 and three nonresponses.
- Right: a wave that asks homes for about 30, and an outlook that's on track. Report fifteen more 20s
  and fifteen more 40s anyway, and the package itself says `:done`, at ±2.90. NOTES.md lets waves stop
  only within a tenth of the best margin that's possible, and 200 more answers give ±1.56.
- Got: `:out_of_reach(0)` and an empty, `:complete` wave, at ±4.79. A goal of ±4.5 gets the same.
- It needs no pilot. I ran 1,000 surveys of these two groups from the start, with a budget of 100,
  values of 30 ± 10 and 500 ± 150, and half of the members answering. 60 ended out of reach, and 38 of
  those became `:done` when I went on asking homes.

**2. A short budget goes almost wholly to one of two like goals.**
- Input: the overall goal is ±100. Groups a (9,995 members) and c (10,000) have each reported five 20s
  and five 40s. Group b (5) has reported a 400, a 600 and three nonresponses. A segment of a and b has
  a goal of ±1, and so has a segment of c alone. The full wave is 404, 0 and 402. The budget is 400.
- Right: about 200, 0 and 200. NOTES.md has a short budget take each group toward about the same share
  of the answers that it should end with. That's the wave if b's other three members answer.
- Got: 387, 0 and 13. A budget of 200 gives 198, 0 and 2. If that's all the money, c's figure is left
  at several times its goal.

**3. A `:complete` wave leaves a goal unmet, and the remaining cost leaves that out.**
- Input: the overall goal is ±30. Group a (1,000 members, `minimum: 2`) has reported a 90 and a 110,
  at a cost of 1,000. Group b (1,000) has reported five 40s and five 160s. A segment of b alone has a
  goal of ±10. The overall goal is met so far, at ±25.2.
- Right: a wave that also asks a for one, and a remaining cost of at least 600. README.md says that a
  wave asks for enough to meet every goal, and that goals which overlap are all met by one plan. If
  b's spread stays just as it is, 126 more from b alone take the overall margin over 31.
- Got: a `:complete` wave of 0 and 126, and `:on_track(126)`. After 63 more 40s and 63 more 160s, the
  overall margin is ±32.9 and the outlook is `:on_track(586)`.
- 26 of the 40,000 random surveys had such a wave, with margins up to 1.9 times the goal. All had
  minimums below 10.

**4. With a goal for each of many groups, every wave and every outlook takes a minute.**
- Input: 10,000 groups of 5,000 members, and 10 measures with goals of ±0.03. Each group has reported
  five 20s and five 40s for every measure, and is a segment of its own with ±3 for every measure.
- Right: 40 from each group, in seconds. Without the segments, the wave takes 0.2 s.
- Got: that wave in 66 s, and about as long again for the outlook. 3,000 such groups, with overall
  goals of ±0.05, take 20 s a call. The benchmark's 70 segments took about 1 s on the same machine.

**5. Short of the minimums, requests don't go to the group with the fewest expected answers.**
- Input: groups a and b have 1,000 members each and no reports. Group b has `response_guess: 0.05`.
  The budget is 10.
- Right: 1 and 9. By NOTES.md, a tie goes to the earlier group, and each later request to the one
  that's expected to have the fewest answers.
- Got: 0 and 10, so that a is sure to have no answer. A budget of 1 gives 0 and 1. A test in
  tests/minimums.tests expects this, so it may be the note that has to change.

### For the owner to decide
These follow the notes, or fall in a gap that they name, but could hurt a user.
- **One limit can idle a whole survey** (the open question in NOTES.md). The goal is ±1. A group of
  8,000 has ten 20s and ten 40s. One of 1,000 has two 25s, two 35s and 36 nonresponses. The wave is 344
  and 53. Give the second the ticket's limit of 40, and it's 0 and 40, though that group lacks only six
  answers. The ticket has freed money spent as any other budget is.
- **More answers can undo a goal for good.** Take bug 1's survey once it's `:done`, and add a segment
  of homes with a goal of ±0.2. It's on track, and asks for 854. After 856 answers like the others, the
  overall bar has widened from ±2.90 to ±3.85 and is out of reach. Nothing warned of that.
- **A group with one answer gets a narrow bar, however unlike the others it is.** Homes (995) has
  thirty 20s and thirty 40s, and plants (5) has one 5,000 and four nonresponses. With a goal of ±3, the
  survey is `:done` at 54.85 ± 2.5, though nearly half of that mean rests on the one answer.
- **With no `spread_guess`, a rounding error counts as a spread.** Ten answers of 0.3 from a group of
  100,000 are too early to tell. Make one of them 0.1 + 0.2, and the survey is `:done` at ±1e-17.
- **A late bill lets a wave spend many times its budget.** A group with `cost_guess: 50` reports 2
  answers at a cost of 100, and then 98 at 0, to be billed later. With a goal of ±0.5 and half 20s and
  half 40s, a budget of 1,000 then asks for 510, which would really cost 25,500.

## 2027-01-09, second review, of 81cd75b
The code is the same as above, so those findings stand and aren't repeated. I called the package from
a separate program, and tried:
- 10,400 random surveys that were on track with at least 200 to spend, with their groups, measures and
  segments in reverse order, a goal loosened or dropped, or half of the budget. Order changed no
  wave's cost by as much as 1%.
- 8,100 such surveys with guesses, answers that all agree or sizes up to 1e15. None cost more than its
  goals did one at a time.
- 3,000 whole surveys (31,000 waves) with relative goals, yes-or-no and rating answers, units from
  1e-140 to 1e90, and confidences from 1e-6 to 1 - 1e-15. None panicked, stalled or gave a NaN.
- groups that have answered in full, 1,000 groups that tie, and groups that never answer
- 1,000 measures, and 50,000 groups at mixed prices on a short budget. Each wave took under a second.
- a release of a program that imports the package, with the README's segment example and bad reports

The cases have the same defaults as above.

### Bugs, worst first
**6. A group that has answered in full can make a wave cost four times what the goal needs.**
- Input: the goal is ±1. Homes (90,000 members) has reported five 25s and five 35s, and shops (9,950)
  five 250s and five 550s. Plants (50, `minimum: 50`) has reported twenty-five 100,000s and twenty-five
  300,000s, at a cost of 5,000. README.md recommends such a group for the largest members.
- Right: about 540, 1,005 and 0. Plants adds nothing to the error and has nobody left, so it has no
  bearing on where more samples shrink the error most. Report 540 and 1,006 more like the first, and
  the survey is `:done`. If plants' values are 199,000 and 201,000, the estimate and its bar are just
  the same, and the wave is 539, 1,005 and 0.
- Got: 5,898, 871 and 0, and `:on_track(6769)`. If plants' bill was 50, it's 1,212, 919 and 0. A budget
  of 400 gives 355 and 45, which leaves about ±4.1, where 138 and 262 leave ±1.9.
- Over 200 whole surveys with bell-shaped homes and shops, they cost 6,100 on average, against 1,553
  with the steadier plants. With a budget of 400 a wave, it was 1,794 against 1,344.
- NOTES.md does steer a steady group toward the average spread, but tests/thrift.tests allows that
  caution only a third more, and SPEC.md has waves go where they shrink the error most.

**7. A short budget skips one segment's goal when another has a small group to ask in full.**
- Input: the overall goal is ±100. Groups a (9,800 members) and c (10,000) have each reported five 20s
  and five 40s. Group b (200) has reported five 2,000s and five 8,000s. A segment of a and b has a goal
  of ±1, and so has a segment of c alone. The full wave is 386, 190 and 402. The budget is 200.
- Right: about 80, 36 and 84. NOTES.md has a short budget take the goals forward together, each group
  toward about the same share of the answers that it should end with.
- Got: 51, 146 and 3, which takes b to 78% of its answers and c to 3%. A budget of 100 gives 24, 76
  and 0, and one of 400 gives 179, 190 and 31.
- It looks like bug 2, but needs no nonresponse and no group with fewer than ten answers.

**8. When many groups tie, a wave asks them all, though a sixth of them would do.**
- Input: the goal is ±0.205. There are 1,000 groups of 1,000,000 members, and each has reported five
  20s and five 40s. The margin is ±0.2066.
- Right: about 173 requests. README.md says that a wave asks for just enough, and NOTES.md that it
  never asks for more than the goals are expected to need. With sizes of 1,000,000, 1,000,001 and so
  on, the wave is 173. With the equal sizes, a 20 and a 40 from each of 90 groups make it `:done`.
- Got: a wave of 1,000, and `:on_track(1000)`.
- With `minimum: 2`, one 20 and one 40 each and a goal of ±0.61, it's 1,000 against 101, so the whole
  survey costs 43% more. Random answers tie too. With ten each of a yes in 20%, `spread_guess: 0.5`
  and a goal of ±0.0096, it was 1,000 against 349.

**9. A goal brings extra requests to a group that it doesn't cover.**
- Input: the overall goal is ±100. Groups a, b and c have 100,000 members each, and have each reported
  five 20s and five 40s. A segment of a and b has a goal of ±1, and so has a segment of b and c. The
  wave is 173, 249 and 173. Then add a segment of a alone, with a goal of ±0.3.
- Right: no more than 173 from c. NOTES.md and README.md both say that a goal only brings requests to
  the groups that it covers.
- Got: 4,521, 205 and 205. That's a little cheaper than leaving b and c as they were, so it may be
  those sentences that have to change.

### For the owner to decide
These follow the notes, or fall in a gap that they name, but could hurt a user.
- **Two people can end a survey of a million.** One group has 1,000,000 members and ten answers, and
  another has 2, who both don't respond. There's never an overall estimate, waves are empty and
  `:complete`, and a late answer from one of the two is refused.
- **A group that never answers is asked in full, while the others wait.** The goal is ±1, and two groups
  have 100,000 members each. One has five 20s and five 40s, and the other can't be reached. Five waves
  ask it for 10, 110, 1,210, 13,310 and 85,360, and the first for none. All five are `:complete`, and
  the outlook is only `:too_early` until the money's spent.
- **With one answer a group, the remaining cost is far too low, even if the guess is right.** Twenty
  groups of 100,000 have each reported one 30, with `spread_guess: 10` and a goal of ±0.1. The outlook
  is `:on_track(2760)`, as the guess is expected to fade. After five 20s and five 40s from each, it's
  `:on_track(37480)`.
- **A group that has answered in full still lends its spread.** In bug 6's survey, let homes answer
  only 0. It's asked for 33,909 more before the survey is done, against 1,248 if plants' values are
  199,900 and 200,100.
- **A setup fee can stop every wave.** The goal is ±1, and two groups have 1,000 members each. One has
  five 20s and five 40s. The other reports a cost of 1,000 with no members, and then one answer at 5.
  Its price is then 1,005, so a budget of 500 asks nobody, and the README's loop ends with the outlook
  still `:on_track`.
