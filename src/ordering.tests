import ./history_file
import ./test_helpers/samples

fn headings(stages: [Stage]) -> Text { stages.map(stage => stage.heading).join(" ") }

fn discovered(households: [Text]) -> Text {
  order = discover(samples.histories(households)) catch Unsettled(e) {
    return "unsettled: {headings(e.stages)}"
  }

  headings(order.stages())
}

test "the order is pieced together from households that each saw a part of it" {
  expect discovered(["interviewed B; interviewed A", "screened; interviewed C; interviewed B"])
    == "Approach Screening C B A"
}

test "a baseline interview can come before the assignment" {
  expect discovered(["screened; interviewed Baseline; assigned X; interviewed Final"])
    == "Approach Screening Baseline Assignment Final"
}

test "visits on one day keep their usual order" {
  expect discovered(["interviewed A; +assigned X; +screened"]) == "Approach Screening Assignment A"
}

test "rounds that no household links are ordered by their dates" {
  expect discovered(["screened; interviewed Z", "approached; screened; interviewed A"])
    == "Approach Screening Z A"
}

test "rounds that even their dates don't order go by their names as written" {
  expect discovered(["interviewed B; +interviewed 2"]) == "Approach Round 2 B"
  expect discovered(["interviewed Round 2; +interviewed B"]) == "Approach B Round 2"
  expect discovered(["interviewed 9; +interviewed 10"]) == "Approach Round 10 Round 9"
}

test "the majority decides" {
  forward = "interviewed B; interviewed A"
  expect discovered(["interviewed A; interviewed B", forward, forward]) == "Approach B A"
}

test "a tie between kinds goes to the usual order" {
  expect discovered(["interviewed A; assigned X", "assigned X; interviewed A"])
    == "Approach Assignment A"
}

test "a tie between rounds, or a circle, isn't guessed at" {
  a_then_b = "interviewed A; interviewed B"
  expect discovered([a_then_b, "interviewed B; interviewed A"]) == "unsettled: A B"
  expect discovered([a_then_b, "interviewed B; interviewed C", "interviewed C; interviewed A"])
    == "unsettled: A B C"
}

test "the team can list the stages" {
  order = parse("screened\ninterviewed, Baseline\n\nassigned,\ninterviewed,2\n")
  expect headings(order.stages()) == "Approach Screening Baseline Assignment Round 2"
  expect headings(unlisted(order, samples.histories(["approached; interviewed 3"]))) == "Round 3"
}

expect headings(parse(`interviewed, "Spring, 2026"`).stages()) == "Approach Spring, 2026"

test "a mistake in the list is refused" {
  second = each("screened", "approached", "interviewed", "6 months", "interviewed,a,b")
  expect parse("screened\n{second}") fails BadList { line: 2, .. }
}

// These are in the order of their kinds, and then of their names.
const five_stages: List<Stage> = [
  Stage(:screening),
  Stage(:assignment),
  Stage(:round, "A"),
  Stage(:round, "B"),
  Stage(:round, "C"),
]

// With so few days, ties and circles are common.
type Day = Int where 1 <= it <= 4

// The day on which a household was at each of the five stages.
type VisitDays = [Day?; 5]

fn history_of(household: VisitDays) -> History {
  var visits = List<history.Visit>()
  for at, stage in five_stages {
    day = household[at] else continue
    date = time.Date.of(2026, 1, day) else panic("that's a date")
    visits.push(history.Visit { stage, detail: stage.heading, date, line: 0 })
  }

  History { household: "", visits }
}

// Those that begin with the earlier items come first.
fn every_order(items: [Int]) -> List<List<Int>> {
  if items.is_empty() { return [List<Int>()] }
  items.flat_map(first => {
    every_order(items.filter(item => item != first)).map(rest => List.filled(1, first) + rest)
  })
}

// Tries every order, from the most usual, and takes the first that no majority objects to.
fn plain_discovery(households: [VisitDays]) -> List<Stage>? {
  seen = List
    .filled_by(5, at => Int(at))
    .filter(at => households.any(household => household[at] is not none))
  var has_to_precede = Set<(Int, Int)>()
  for a in seen {
    for b in seen {
      both = households.filter(household => household[a] is not none and household[b] is not none)
      earlier = both.count(household => (household[a] else 0) < (household[b] else 0))
      later = both.count(household => (household[a] else 0) > (household[b] else 0))
      is_tie = earlier == later and earlier > 0
      if is_tie and five_stages[a].kind == five_stages[b].kind { return none }
      if earlier > later or (is_tie and a < b) { has_to_precede.add((a, b)) }
    }
  }

  usual = seen.sorted_by(at => {
    days = households.filter_map(household => household[at]).sorted()
    (Int(five_stages[at].kind), days[days.size / 2])
  })

  chosen = try every_order(usual).first_where(order => {
    has_to_precede.all(((a, b)) => (order.find(a) else 0) < (order.find(b) else 0))
  })

  List.filled(1, stages.approach) + chosen.map(at => five_stages[at])
}

type Households = List<VisitDays> where it.size <= 6

test "the order is the most usual one that every majority agrees with" (households: Households) {
  histories = households.map(history_of)
  match plain_discovery(households) {
    some(stages) => expect discover(histories).stages() == stages
    none => expect discover(histories) fails Unsettled { .. }
  }
}

test "a missed round isn't a stage to list" {
  expect parse("missed,2") fails BadList {
    line: 1,
    message: `"missed" isn't approached, screened, assigned or interviewed`,
  }
}

fn named(names: [Text], households: [Text], listed: Order? = none) -> List<Text> {
  rounds_named(names, samples.histories(households), listed).map(round => copy round.heading)
}

test "a round is named as in the histories, and kept once, in the order given" {
  households: List<Text> = ["interviewed Round 2; missed 3; interviewed Caf\u{e9} talk"]
  expect named(["Round 3", " Cafe\u{301}  talk\u{200b}", "2", "3", "Round 2"], households)
    == ["Round 3", "Caf\u{e9} talk", "Round 2"]
}

test "a round can be known from the team's list alone, or from an impossible history" {
  expect named(["3", "2"], ["phoned; interviewed 2"], parse("interviewed,3"))
    == ["Round 3", "Round 2"]
}

test "a row with a bad date names a round, if it's an interview or a missed one" {
  (event, is_round) =
    each(("Interviewed", true), ("missed", true), ("screened", false), ("left", false))
  histories = history_file.parse("household,date,event,detail\nA,soon,{event},2\nA,soon,missed,\n")
  unknown: List<Text> = if is_round { ["Round"] } else { ["Round 2", "Round"] }
  expect rounds_named(["Round 2", "Round"], histories, none) fails UnknownRounds { names: unknown }
}

test "nothing but a round can be named" {
  households: List<Text> = ["screened; screened 2; assigned X; interviewed Round; interviewed 1"]
  order = parse("screened\nscreened,2\nscreened,Home\nassigned\ninterviewed,Round\ninterviewed,1")
  name =
    each("Screening", "2", "Screening 2", "Home", "Assignment", "X", "Approach", "round 1", "", " ")
  expect named(["1", name], households, order) fails UnknownRounds { names: [name] }
}
