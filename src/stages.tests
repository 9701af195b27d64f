import ./samples

fn titles(stages: [Stage]) -> Text { stages.map(stage => stage.title()).join(" ") }

fn discovered(households: [Str]) -> Text {
  order = discover(samples.histories(households)) catch Unsettled(e) {
    return "unsettled: {titles(e.stages)}"
  }

  titles(order.keys())
}

test "the order is pieced together from households that each saw a part of it" {
  expect discovered(["interviewed B; interviewed A", "screened; interviewed C; interviewed B"])
    == "Approach Screening C B A"
}

test "a baseline interview can come before the assignment" {
  expect discovered(["screened; interviewed Baseline; assigned X; interviewed Final"])
    == "Approach Screening Baseline Assignment Final"
}

test "visits on one day keep their usual order" {
  expect discovered(["interviewed A; +assigned X; +screened"]) == "Approach Screening Assignment A"
}

test "rounds that no household links are ordered by their dates" {
  expect discovered(["screened; interviewed Z", "approached; screened; interviewed A"])
    == "Approach Screening Z A"
}

test "the majority decides" {
  forward = "interviewed B; interviewed A"
  expect discovered(["interviewed A; interviewed B", forward, forward]) == "Approach B A"
}

test "a tie between kinds goes to the usual order" {
  expect discovered(["interviewed A; assigned X", "assigned X; interviewed A"])
    == "Approach Assignment A"
}

test "a tie between rounds, or a circle, isn't guessed at" {
  a_then_b = "interviewed A; interviewed B"
  expect discovered([a_then_b, "interviewed B; interviewed A"]) == "unsettled: A B"
  expect discovered([a_then_b, "interviewed B; interviewed C", "interviewed C; interviewed A"])
    == "unsettled: A B C"
}

test "the team can list the stages" {
  order = parse("screened\ninterviewed, Baseline\n\nassigned,\ninterviewed,2\n")
  expect titles(order.keys()) == "Approach Screening Baseline Assignment Round 2"
  expect titles(unlisted(order, samples.histories(["approached; interviewed 3"]))) == "Round 3"
}

test "a mistake in the list is refused" {
  second = each("screened", "approached", "interviewed", "6 months", "interviewed,a,b")
  expect parse("screened\n{second}") fails BadList { line: 2, .. }
}
