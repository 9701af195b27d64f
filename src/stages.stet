// The events in a history, the stages that they name, and the heading that each stage gets.

// A case's name is its word in the `event` column.
pub type Event = approached | screened | assigned | interviewed | missed | left

pub fn Event.read(word: Str) -> Event? { Event.from_name(word.lower_ascii()) }

// The kinds of stage, in their usual order. `event` is that of a visit to one.
pub table Kind | event: Event | verb: Str     | heading: Str {
  approach     | :approached  | "Approached"  | "Approach"
  screening    | :screened    | "Screened"    | "Screening"
  assignment   | :assigned    | "Assigned"    | "Assignment"
  round        | :interviewed | "Interviewed" | "Round"
}

// A stage is known by its heading, so "2" and "Round 2" are one round.
pub data Stage { kind: Kind, heading: Text }

pub fn Stage.new(kind: Kind, name: Str = "") -> Stage {
  if name.is_empty() { return Stage { kind, heading: kind.heading } }
  is_number = name.bytes.all(byte => byte.is_digit())
  Stage { kind, heading: if is_number { "{kind.heading} {name}" } else { name } }
}

pub const approach = Stage { kind: :approach, heading: Kind.approach.heading }
pub const assignment = Stage { kind: :assignment, heading: Kind.assignment.heading }

// The stage that a row names. A departure has none, and nor does a round with no name.
pub fn Event.stage(self, detail: Str) -> Stage? {
  match self {
    :approached => approach
    :screened => Stage(:screening, detail)
    :assigned => assignment
    :interviewed | :missed => if detail.is_empty() { none } else { Stage(:round, detail) }
    :left => none
  }
}
