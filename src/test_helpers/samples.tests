// Helpers that write histories briefly.
import ../history { History }
import ../designs { Design }
import ../study { Study }
import ../stages { Stage }
import ../history_file

// Each item is one household's events, a day apart, as in "screened; assigned Control; left Moved".
// An event that begins with + is on the same day as the one before. Households are H1, H2 and so
// on. A colon fills the `reason` column, as in "missed 2:Moved", and without one there's no column.
pub fn records(households: [Text]) -> Text {
  has_reasons = households.any(events => events.has(':'))
  var text = "household,date,event,detail{if has_reasons { ",reason" } else { "" }}\n"
  for index, events in households {
    var day = 0
    for step in events.split(';') {
      if not step.trim().starts_with("+") { day += 1 }
      (cells, reason) = step.trim().trim_prefix("+").cut(':')
      (event, detail) = cells.cut(' ')
      text.add("H{index + 1},2026-01-{day.zero_pad(2)},{event},{detail else ""}")
      text.add(if has_reasons { ",{reason else ""}\n" } else { "\n" })
    }
  }

  text
}

pub fn histories(households: [Text]) -> List<History> { history_file.parse(records(households)) }

pub fn study_of(households: [Text], omit: [Str] = []) -> Study {
  all = histories(households)
  omitted = Set.of(omit.map(name => Stage(:round, name)))
  Study.of(all, Design.of(all, ["Died", "Moved", "Refused"], none, omitted))
}
