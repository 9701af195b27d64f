import ./test_helpers/samples

// A reason is named, or else is "?".
fn who_missed(households: [Text], omit: [Str] = []) -> List<Text> {
  found = samples.study_of(households, omit)
  var lines = List<Text>()
  for place, counts in found.missed {
    for rank, count in counts {
      reason = if rank is some(at) { found.ranking[at][..] } else { "?" }
      lines.push("{place.group else ""}/{found.stages[place.stage].heading}: {reason} {count}")
    }
  }

  lines.sorted()
}

const regular = "interviewed 1; interviewed 2; interviewed 3"

test "a household counts once, under its highest-ranked reason for that round" {
  away = "missed 1:Refused; missed 1; missed 1:Moved; missed 1:Moved; missed 2:Refused; left Died"
  expect who_missed([regular, away]) == ["/Round 1: Moved 1", "/Round 2: Refused 1"]
}

test "a round is missed without a row of its own, if a later stage has one" {
  expect who_missed([regular, "interviewed 2", "interviewed 1; missed 3:Died", "approached"])
    == ["/Round 1: ? 1", "/Round 2: ? 1", "/Round 3: Died 1"]
}

test "only a shared box, or one of the household's own group, can be missed" {
  expect who_missed([
    "screened; screened 2; interviewed 1; assigned X; interviewed 2; interviewed 3",
    "screened; assigned X; missed 3",
    "screened; screened 2; interviewed 1; assigned Y; interviewed 3",
  ]) == ["/Round 1: ? 1", "/Screening 2: ? 1", "X/Round 2: ? 1", "X/Round 3: ? 1"]
}

test "nothing is counted unless a counted household has a missed row" {
  expect who_missed([regular, "interviewed 3", "missed 1; phoned"]).is_empty()
}

test "a row at an omitted round doesn't make an earlier round missed" {
  later = "interviewed 1; {each("interviewed", "missed")} 3"
  expect who_missed([regular, later, "missed 1:Died"], omit: ["3"]) == ["/Round 1: Died 1"]
}

test "a missed row for an omitted round isn't enough to count anyone" {
  expect who_missed([regular, "missed 2:Moved; interviewed 3"], omit: ["2"]).is_empty()
}
