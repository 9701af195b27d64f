import ./test_helpers/samples

test "the team's lists have to be complete" {
  histories = samples.histories(["screened; left Ill"])
  expect Design.of(histories, ["Died"], none) fails IncompleteList.unranked(["Ill"])
  expect Design.of(histories, ["Ill"], ordering.parse("assigned")) fails IncompleteList.unlisted([
    _,
  ])
}
