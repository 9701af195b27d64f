import ./test_helpers/samples

const ranking: List<Text> = ["Died", "Moved", "Refused"]

fn rank_of(events: Str) -> Size? { highest(ranking, samples.histories([events])[0].departures) }

test "the highest-ranked reason wins, whenever it was given" {
  expect rank_of("left Refused; left Died; left Moved") == 0
  expect rank_of("left Moved; +left Refused; +left Moved") == 1
  expect rank_of("screened") is none
}

test "each unranked reason is named once" {
  histories = samples.histories(["left Ill; left Died", "left moved; left Ill"])
  expect unranked(ranking, histories) == ["Ill", "moved"]
}

expect parse("\u{feff}Died\r\n\r\n  Moved, or  away \r\n") == ["Died", "Moved, or away"]
expect parse("Died\nMoved\nDied") fails RankedTwice { reason: "Died" }
