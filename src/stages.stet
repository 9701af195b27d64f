// The stages of a study, and the heading that each name gets.

// The kinds of visit, in their usual order. A case's name is its word in the `event` column.
pub table Kind | verb: Str     | heading: Str {
  approached   | "Approached"  | "Approach"
  screened     | "Screened"    | "Screening"
  assigned     | "Assigned"    | "Assignment"
  interviewed  | "Interviewed" | "Round"
}

// A stage is known by its heading, so "2" and "Round 2" are one round.
pub data Stage { kind: Kind, heading: Text }

pub fn Stage.new(kind: Kind, name: Str = "") -> Stage {
  if name.is_empty() { return Stage { kind, heading: kind.heading } }
  is_number = name.bytes.all(byte => byte.is_digit())
  Stage { kind, heading: if is_number { "{kind.heading} {name}" } else { name } }
}

pub const approach = Stage { kind: :approached, heading: Kind.approached.heading }
pub const assignment = Stage { kind: :assigned, heading: Kind.assigned.heading }
