// Surveys a made-up population of firms for their average sales and the share that export. The
// survey is told only how many firms there are of each kind, and learns the rest.
import random { Rng }
import strata { Group, Measure, Request, Survey }

table Kind | size: Int | sales: F64 | spread: F64 | exports: F64 | cents: Int | responds: F64 {
  small    | 40_000    | 20.0       | 6.0         | 0.1          | 200        | 0.8
  medium   | 9000      | 90.0       | 40.0        | 0.3          | 300        | 0.5
  large    | 1000      | 900.0      | 500.0       | 0.7          | 800        | 0.7
}

const wave_budget = 150_000

// This stands in for the real work of drawing members at random and asking them.
fn ask(edit survey: Survey, edit rng: Rng, request: Request) {
  kind = Kind.from_name(request.group) else panic("the groups are named after the kinds")
  var answers = List<List<F64>>()
  for _ in 0..request.count {
    if not rng.chance(kind.responds) { continue }
    sales = kind.sales + kind.spread * rng.normal()
    answers.push([sales, if rng.chance(kind.exports) { 1.0 } else { 0.0 }])
  }

  nonresponses = request.count - answers.size
  survey.report(request.group, answers, nonresponses, cost: request.count * kind.cents)
}

fn dollars(cents: F64) -> Text { "${(cents / 100.0).to_fixed(0)}" }

fn progress(survey: Survey) -> Text {
  match survey.outlook() {
    :done => "done"
    :on_track(cost) => "about {dollars(cost)} to go"
    :too_early(_) => "too early to tell what's to go"
    :out_of_reach(_) => "a goal is out of reach"
    :no_estimate(group) => "nobody in {group} answered"
  }
}

fn print_results(survey: Survey) {
  Console.print("")
  for group in survey.groups() {
    share = (100.0 * group.weight).to_fixed(0)
    cost = dollars(group.cost_per_answer)
    Console.print("{group.name}: {share}% of firms, {group.answers} answers at about {cost} each")
  }

  Console.print("")
  for name in ["sales", "exports"] {
    estimate = survey.estimate(name)
    Console.print("{name}: {estimate.mean.to_fixed(3)} ± {estimate.margin.to_fixed(3)}")
  }
}

fn main() {
  groups = Kind.all.map(kind => Group { name: kind.name, size: kind.size, cost_guess: 500 })
  sales = Measure { name: "sales", goal: :relative(0.03) }
  exports = Measure { name: "exports", goal: :absolute(0.02), spread_guess: 0.5 }
  var survey = Survey.new(groups, [sales, exports]), rng = random.new(1)

  for number in 1..=20 {
    wave = survey.next_wave(wave_budget)
    if wave.is_empty() { break }
    for request in wave.requests { ask(edit survey, edit rng, request) }
    asked = wave.requests.map(request => "{request.count} {request.group}").join(", ")
    Console.print("wave {number}: asked {asked}; {progress(survey)}")
  }

  print_results(survey)
}
