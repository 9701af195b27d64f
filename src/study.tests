import ./ordering
import ./test_helpers/samples

fn routes(households: [Text], omit: [Str] = []) -> List<Text> {
  found = samples.study_of(households, omit)
  found.flow.counts.map(
    (route, count) => "{name(found, route.from)} > {name(found, route.to)}: {count}"
  )
}

fn name(found: Study, waypoint: flow.Waypoint) -> Text {
  match waypoint {
    :start => "start"
    :box(place) => "{place.group else ""}/{found.stages[place.stage].heading}"
    :end(:finished) => "finished"
    :end(:no_later_record) => "no later record"
    :end(:did_not_return) => "did not return"
    :end(:left(rank)) => found.ranking[rank]
  }
}

test "a household is in its group from its assignment on" {
  expect routes(["interviewed A; assigned X; interviewed B; left Refused; left Moved"]) == [
    "start > /Approach: 1",
    "/Approach > /A: 1",
    "/A > X/Assignment: 1",
    "X/Assignment > X/B: 1",
    "X/B > Moved: 1",
  ]
}

test "a row for the approach changes nothing" {
  expect routes(["approached; screened", "screened"])
    == ["start > /Approach: 2", "/Approach > /Screening: 2", "/Screening > finished: 2"]
}

test "no part of an impossible history is counted" {
  good = "screened; assigned X; interviewed A; interviewed B"
  bad = each(
    "screened; assigned Y; interviewed B; interviewed A",
    "screened; assigned X; left Died; interviewed Extra",
    "screened; interviewed A",
    "assigned X",
  )
  expect routes([good, bad, good]) == routes([good, good])
  expect samples.study_of([good, bad, good]).impossible.map(each => each.household) == ["H2"]
}

test "histories that contradict themselves can't outvote a sound one" {
  bad = "interviewed B; interviewed A; interviewed A"
  found = samples.study_of([bad, bad, "interviewed A; interviewed B"])
  expect found.impossible.map(each => each.household) == ["H1", "H2"]
}

test "a screening in an impossible history doesn't make the study one that screens" {
  found = samples.study_of(["interviewed A", "left Died; screened", "interviewed A"])
  expect found.impossible.map(each => each.household) == ["H2"]
}

table Event  | words: Str {
  approach   | "approached"
  screening  | "screened"
  recheck    | "screened 2"
  assignment | "assigned X"
  round_a    | "interviewed A"
  round_b    | "interviewed B"
  leaving    | "left Moved"
}

type Events = List<Event> where 1 <= it.size <= 4
type Households = List<Events> where 1 <= it.size <= 5

fn written(events: [Event]) -> Text { events.map(event => event.words).join("; ") }

// This is none if the order isn't settled.
fn counted(households: [Text]) -> List<Text>? {
  routes(households) catch ordering.Unsettled(_) { return none }
}

test "a history that contradicts itself changes nothing for the others" (
  others: Households,
  events: Events,
) {
  contradiction = each("phoned", "left Died; approached", "assigned X; assigned Y")
  households = others.map(each => written(each))
  expect counted(households + ["{written(events)}; {contradiction}"]) == counted(households)
}

test "missed rows can't outvote one household's visits" {
  backward = each("missed B; interviewed A", "interviewed B; missed A", "missed B; missed A")
  found = samples.study_of([backward, backward, "interviewed A; interviewed B"])
  expect found.impossible.map(each => each.household) == ["H1", "H2"]
}

test "routes and endings go by the remaining stages alone" {
  expect routes(
    [
      "interviewed 1; interviewed 2; interviewed 3; interviewed 4",
      "interviewed 1; interviewed 2; left Moved",
      "interviewed 1; missed 2",
      "interviewed 2; missed 3; interviewed 4",
    ],
    omit: ["2", "4"],
  )
    == [
      "start > /Approach: 4",
      "/Approach > /Round 1: 3",
      "/Round 1 > /Round 3: 1",
      "/Round 3 > finished: 1",
      "/Round 1 > Moved: 1",
      "/Round 1 > no later record: 1",
      "/Approach > did not return: 1",
    ]
}

test "an omitted round's rows still make a history impossible" {
  good = "screened; assigned X; interviewed A; interviewed B"
  bad = each(
    "screened; assigned X; interviewed B; interviewed A",
    "screened; assigned X; missed B; interviewed A",
    "screened; assigned X; interviewed B; interviewed B",
    "screened; assigned X; interviewed B; missed B",
    "screened; assigned X; left Died; interviewed B",
    "screened; interviewed B",
    "interviewed B",
  )
  found = samples.study_of([good, bad, good], omit: ["B"])
  expect found.impossible.map(each => each.household) == ["H2"]
  expect found.impossible == samples.study_of([good, bad, good]).impossible
}

test "an omitted round still puts the others in order" {
  found = samples.study_of(
    [
      "interviewed A; interviewed B",
      "interviewed B; interviewed C",
      "interviewed C",
      "interviewed C",
      "approached; interviewed A",
    ],
    omit: ["B"],
  )
  expect found.stages.map(stage => stage.heading) == ["Approach", "A", "C"]
}
