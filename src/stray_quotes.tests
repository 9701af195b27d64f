import random
import ./history_file { FileError }

table Entry  | event: Str    | detail: Str {
  approach   | "approached"  | ""
  screening  | "Screened"    | ""
  assignment | " assigned "  | "X"
  interview  | "INTERVIEWED" | "1"
  absence    | "missed"      | "1"
  departure  | "left"        | "Moved"
}

type Entries = List<Entry> where 1 <= it.size <= 4

// A heading and a household for each entry, in five columns that are shuffled.
fn sheet_of(entries: [Entry], edit rng: random.Rng) -> List<List<Text>> {
  var columns_at = [0, 1, 2, 3, 4]
  rng.shuffle(edit columns_at)
  var rows: List<List<Text>> = [["household", "date", "event", "detail", "note"]]
  for at, entry in entries {
    rows.push(["H{at}", " 2026-01-01", entry.event, entry.detail, ""])
  }

  rows.map(row => columns_at.map(at => copy row[at]))
}

test "wherever two stray quotes are, every household is read or the file is refused" (
  entries: Entries,
  seed: u32,
) {
  var rng = random.new(seed)
  var rows = sheet_of(entries, edit rng)
  (one, other) = (rng.below(rows.size), rng.below(rows.size))
  opens = rng.below(5)
  closes = each(opens, rng.below(5))

  rows[min(one, other)][opens].insert(0, `"`)
  rows[max(one, other)][closes].add(`"`)
  separator = each(",", ";", "\t", "|")
  text = rows.map(row => row.join(separator)).join(each("\n", "\r\n"))
  histories = history_file.parse(text) catch _ { return }
  expect histories.map(record => copy record.household)
    == List.filled_by(entries.size, at => "H{at}")
}

test "swallowed rows are reported on the line where their cell starts" {
  line_break = each("\n", "\r\n")
  text = "household,date,event,detail,note,more\n\nA,2026-01-01,screened,,\"two\nlines\",\"see\n"
    + "B,2026-01-01,screened,,,\"\n"
  expect history_file.parse(text.replace("\n", line_break)) fails FileError.swallowed_rows(4)
  expect history_file.parse(
    "household,date,event,\"detail\nA,2026-01-01,screened,\"\n"
  ) fails FileError.swallowed_rows(1)
}

test "a cell is only split at its line breaks and the file's own separator" {
  start = "household;date;event;detail;note\nA;2026-01-01;screened;;"
  expect history_file.parse("{start}\"rang\n2026-01-02,left\"").size == 1
  expect history_file.parse("{start}\"rang\n2026-02-30;left\"").size == 1
  expect history_file.parse(
    "{start}\"2026-01-02{each("\n", "\r", "\r\n", "\n;")}left\""
  ) fails FileError.swallowed_rows(2)
}
