import ./cards { Line }
import ./test_helpers/samples

fn words(lines: [Line]) -> Text { lines.map(line => "{line.text} {line.count}").join(", ") }

fn boxes(households: [Text]) -> List<Text> {
  Diagram.of(samples.study_of(households)).nodes.map(node => {
    beside = if node.side is some(side) {
      " -{side.count}-> {side.heading}, {words(side.lines)}"
    } else {
      ""
    }

    "{node.row} {node.column} {node.card.heading}, {words(node.card.lines())}{beside}"
  })
}

fn bypasses(households: [Text], omit: [Str] = []) -> List<Text> {
  Diagram { nodes, links, .. } = Diagram.of(samples.study_of(households, omit))
  links.filter(link => link.is_bypass).map(link => {
    "{nodes[link.from].card.heading} -{link.count}-> {nodes[link.to].card.heading}"
  })
}

test "matching rounds share a row, and departures are listed by rank" {
  expect boxes([
    "assigned Y; interviewed 2",
    "assigned X; interviewed 1; interviewed 2",
    "assigned X; interviewed 1",
    "assigned X; left Refused",
    "assigned X; left Refused; left Died",
  ])
    == [
      "0 0 All households, Approached 5",
      "1 1 X, Assigned 4 -2-> Left the study, Died 1, Refused 1",
      "2 1 Round 1, Interviewed 2, No later record 1",
      "3 1 Round 2, Interviewed 1, Finished here 1",
      "1 2 Y, Assigned 1",
      "3 2 Round 2, Interviewed 1, Finished here 1",
    ]
}

test "only missing a round of one's own group is a bypass" {
  full = "assigned X; interviewed 1; interviewed 2"
  expect bypasses([full, "assigned X; interviewed 2", "assigned Y; interviewed 2"])
    == ["X -1-> Round 2"]
}

test "passing only omitted rounds isn't a bypass" {
  households: List<Text> = [
    "interviewed 1; interviewed 2; interviewed 3",
    "interviewed 1; interviewed 3",
    "interviewed 2; interviewed 3",
  ]
  expect bypasses(households, omit: ["2"]) == ["All households -1-> Round 3"]
}

test "a bypass can lead from the shared stages into a group" {
  expect bypasses(["screened; interviewed 1; assigned X", "screened; assigned Y"])
    == ["Screening -1-> Y"]
}

test "impossible histories are accounted for at the top" {
  aside = "-1-> Set aside, Impossible history, listed separately 1"
  expect boxes(["phoned"]) == ["0 0 All households, Approached 1 {aside}"]
  expect boxes(["phoned", "approached"]) == [
    "0 0 All households, Approached 2 {aside}",
    "1 0 Usable histories, Households 1, Finished here 1",
  ]
}

test "a household that missed a round beyond its last box did not return, unless it left" {
  expect boxes([
    "interviewed 1; interviewed 2",
    "missed 1",
    "interviewed 1; missed 2; missed 2",
    "interviewed 1",
    "interviewed 1; missed 2; left Moved",
    "missed 1; interviewed 2",
  ])
    == [
      "0 0 All households, Approached 6, Did not return 1",
      "1 0 Round 1, Interviewed 4, Did not return 1, No later record 1 -1-> Left the study, Moved 1",
      "2 0 Round 2, Interviewed 2, Finished here 2",
    ]
}

test "a round lists its reasons by rank and then the rest, and a screening lists none" {
  found = samples.study_of([
    "screened; screened 2; interviewed 1; interviewed 2",
    "screened; interviewed 2",
    "screened; missed 1:Refused",
    "screened; missed 1",
    "screened; missed 1:Moved",
  ])

  frames = Diagram.of(found).nodes.map(node => {
    node.card.frame.map(frame => words([frame.total] + frame.reasons)) else ""
  })

  expect frames == ["", "", "", "Missed this round 4, Moved 1, Refused 1, No reason recorded 2", ""]
}
