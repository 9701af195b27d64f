expect Stage(:round, "2").heading == "Round 2"
expect Stage(:round, "2 years").heading == "2 years"
expect Stage(:screening).heading == "Screening"

table Word  | written: Str {
  round     | "Round"
  lowercase | "round"
  screening | "Screening"
  two       | "2"
  padded    | "02"
}

type Name = List<Word> where it.size <= 3

fn stage_named(event: Event, name: Name) -> Stage? {
  event.stage(name.map(word => word.written).join(" "))
}

test "stages of one kind are the same just if their headings are" (one: Name, other: Name) {
  event = each(Event.screened, :interviewed)
  longer = List.filled(1, each(Word.all)) + one.first_items(2)
  (some(a), some(b)) =
    (stage_named(event, one), stage_named(event, each(other, longer))) else return
  expect (a == b) == (a.heading == b.heading)
}
