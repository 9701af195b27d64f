import ./designs { Design }
import ./history_file
import ./test_helpers/diaries { Diary }
import ./test_helpers/samples

// Judges one history in a study that screens, interviews at A, assigns, and interviews at B and C.
fn verdict(events: Str) -> Text {
  order = ordering.parse("screened\ninterviewed,A\nassigned\ninterviewed,B\ninterviewed,C")
  record = samples.histories([events])[0]
  fault = designs.first_fault(record, Design.of([], [], order)) else return "possible"
  "{fault.line()}: {fault.message(record)}"
}

test "skipping rounds, leaving and stopping early are all possible" {
  events = each(
    "approached",
    "left Refused",
    "screened; interviewed A; left Moved; left Ill",
    "screened; assigned X; interviewed C",
    "left Ill; +interviewed B; +assigned X; +screened; +approached",
  )
  expect verdict(events) == "possible"
}

test "each fault names its rows" {
  expect verdict("screened; left") == "3: a departure gives no reason"
  expect verdict("screened; +screened")
    == "3: screened on 2026-01-01, but also screened on 2026-01-01 (line 2)"
  expect verdict("screened; assigned X; assigned Y")
    == `4: assigned to "Y" on 2026-01-03, but also assigned to "X" on 2026-01-02 (line 3)`
  expect verdict("screened; left Died; interviewed A; left Moved")
    == `4: interviewed at "A" on 2026-01-03, after leaving on 2026-01-02 (line 3)`
  expect verdict("left Died; approached")
    == "3: approached on 2026-01-02, after leaving on 2026-01-01 (line 2)"
  expect verdict("screened; approached")
    == "2: screened on 2026-01-01, before being approached on 2026-01-02 (line 3)"
  expect verdict("assigned X; screened")
    == `2: assigned to "X" on 2026-01-01, without having been screened`
  expect verdict("screened; interviewed B")
    == `3: interviewed at "B" on 2026-01-02, but never assigned to a group`
  expect verdict("screened; assigned X; interviewed C; interviewed B")
    == `4: interviewed at "C" on 2026-01-03, before being interviewed at "B" on 2026-01-04 (line 5)`
}

test "a study needn't screen" {
  expect contradiction(samples.histories(["interviewed A"])[0], :not_needed) is none
}

test "a household without a group is listed for that, even if it's out of order too" {
  order = ordering.parse("interviewed,A\ninterviewed,B\nassigned\ninterviewed,C")
  last = each("interviewed", "missed")
  var record = copy samples.histories(["interviewed B; interviewed A; {last} C"])[0]
  record.visits.swap(record.visits.size - 1, each(0..2))
  record.visits.swap(1, each(0..2))
  expect misplaced_visit(record, order)?.message(record)
    == "{last} at \"C\" on 2026-01-03, but never assigned to a group"
  expect misplaced_visit(samples.histories(["interviewed B; interviewed A"])[0], order)
    is some(:too_early(_, _))
}

test "a round can be missed several times, and on the day of leaving" {
  events = each(
    "screened; missed A; missed A:Ill; assigned X; missed B; interviewed C",
    "left Ill; +missed C; +missed B; +assigned X; +screened; +approached",
    "screened; missed Unheard of",
  )
  expect verdict(events) == "possible"
}

test "a missed round is judged as an interview would be" {
  expect verdict("screened; interviewed A; +missed A")
    == `4: missed at "A" on 2026-01-02, but also interviewed at "A" on 2026-01-02 (line 3)`
  expect verdict("screened; left Died; missed A")
    == `4: missed at "A" on 2026-01-03, after leaving on 2026-01-02 (line 3)`
  expect verdict("missed A; approached; screened")
    == `2: missed at "A" on 2026-01-01, before being approached on 2026-01-02 (line 3)`
  expect verdict("missed A; screened")
    == `2: missed at "A" on 2026-01-01, without having been screened`
  expect verdict("screened; missed B")
    == `3: missed at "B" on 2026-01-02, but never assigned to a group`
  expect verdict("screened; missed B; assigned X")
    == `3: missed at "B" on 2026-01-02, before being assigned to "X" on 2026-01-03 (line 4)`
  later = each("interviewed", "missed")
  expect verdict("screened; assigned X; missed B; {later} C; missed B")
    == "5: {later} at \"C\" on 2026-01-04, before being missed at \"B\" on 2026-01-05 (line 6)"
}

test "a history contradicts itself just if it fits no order" (diary: Diary) {
  record = history_file.parse(diaries.column_names + diary.records("A"))[0]
  expect (contradiction(record, :not_needed) is none) == diary.fits_some_order()
}

test "rounds that overlap are a fault even if the order lacks one of them" {
  expect verdict("screened; missed D; interviewed A; missed D")
    == `3: missed at "D" on 2026-01-02, and again on 2026-01-04 (line 5), but interviewed at "A" on 2026-01-03 in between (line 4)`
  expect verdict("screened; missed D; +missed E; missed D; +missed E").contains("in between")
  expect verdict("screened; missed D; +interviewed A; missed D; +assigned X") == "possible"
}

test "an overlap comes before the lack of a screening or a group, which a guess is blamed for" {
  events = "missed B; interviewed C; missed B"
  expect verdict(each(events, "screened; {events}")).contains(`, before being missed at "B"`)
}
