// Counts the households that missed each box, by their reasons.
import ./attendance { has_missed, has_missed_for }
import ./designs { Design, is_possible }
import ./flow { Flow, Place }
import ./history { History }
import ./reasons

// How many missed one box, by their reason's rank.
pub type CountsByRank = Map<Size?, Int>

pub spec fn under(missed: Map<Place, CountsByRank>, place: Place, rank: Size?) -> Int {
  if missed.get(place) is some(counts) { counts.get(rank) else 0 } else { 0 }
}

pub spec fn in_all(missed: Map<Place, CountsByRank>, place: Place) -> Int {
  if missed.get(place) is some(counts) { counts.values().sum() } else { 0 }
}

// No two reasons that are counted have the same words.
pub spec fn are_told_apart(missed: Map<Place, CountsByRank>, ranking: [Text]) -> Bool {
  every _, counts in missed {
    every rank, _ in counts { reasons.has_own_words(rank, ranking) }
  }
}

// Each box counts just the possible households that missed it, once each, under their
// highest-ranked reason. But nothing is counted unless one of them has a `missed` row for a round
// that isn't omitted.
pub spec fn counts_who_missed(
  missed: Map<Place, CountsByRank>,
  histories: [History],
  design: Design,
  counted: Flow,
) -> Bool {
  is_recorded = any record in histories {
    is_possible(record, design)
      and any miss in record.misses { not design.omitted.has(miss.visit.stage) }
  }

  if not is_recorded { return missed.is_empty() }
  every place: Place {
    if flow.into(counted.counts, :box(place)) > 0 {
      in_all(missed, place) == histories.count(record => {
        is_possible(record, design) and has_missed(record, design.shown, place)
      })
        and every rank: Size? {
          under(missed, place, rank) == histories.count(record => {
            is_possible(record, design) and has_missed_for(rank, record, design, place)
          })
        }
    }
  }
}

// The design and the flow have to come from these histories.
pub fn tally(histories: [History], design: Design, counted: Flow) -> Map<Place, CountsByRank> {
  claim counts_who_missed(result, histories, design, counted)
  claim are_told_apart(result, design.ranking)

  var missed = Map<Place, CountsByRank>()
  if not histories.any(record => attendance.counts_with_misses(record, design)) { return missed }
  boxes = counted.boxes()
  for done, record in histories {
    invariant are_told_apart(missed, design.ranking)
    invariant every place: Place {
      in_all(missed, place) == histories[..done].count(each => {
        boxes.has(place) and is_possible(each, design) and has_missed(each, design.shown, place)
      })
    }

    invariant every place: Place {
      every rank: Size? {
        under(missed, place, rank) == histories[..done].count(each => {
          boxes.has(place)
            and is_possible(each, design)
            and has_missed_for(rank, each, design, place)
        })
      }
    }

    if designs.first_fault(record, design) is none {
      add_household(edit missed, record, design, boxes)
    }
  }

  missed
}

fn add_household(
  edit missed: Map<Place, CountsByRank>,
  record: History,
  design: Design,
  boxes: Set<Place>,
) {
  claim if are_told_apart(old missed, design.ranking) { are_told_apart(missed, design.ranking) }
  claim every place: Place {
    in_all(missed, place)
      == in_all(old missed, place)
        + Int(boxes.has(place) and has_missed(record, design.shown, place))
  }

  claim every place: Place {
    every rank: Size? {
      under(missed, place, rank)
        == under(old missed, place, rank)
          + Int(boxes.has(place) and has_missed_for(rank, record, design, place))
    }
  }

  for stage, each in attendance.by_stage(record, design, boxes) {
    invariant if are_told_apart(old missed, design.ranking) {
      are_told_apart(missed, design.ranking)
    }

    invariant every place: Place {
      in_all(missed, place)
        == in_all(old missed, place) + Int(
          place.stage < stage and boxes.has(place) and has_missed(record, design.shown, place)
        )
    }

    invariant every place: Place {
      every rank: Size? {
        under(missed, place, rank)
          == under(old missed, place, rank) + Int(
            place.stage < stage and boxes.has(place) and has_missed_for(rank, record, design, place)
          )
      }
    }

    if each is :missed(rank) {
      add_one(edit missed, attendance.place_at(record, design.shown, stage), rank)
    }
  }
}

fn add_one(edit missed: Map<Place, CountsByRank>, place: Place, rank: Size?) {
  claim every other: Place {
    in_all(missed, other) == in_all(old missed, other) + Int(other == place)
  }

  claim every other: Place {
    every its: Size? {
      under(missed, other, its)
        == under(old missed, other, its) + Int(other == place and its == rank)
    }
  }

  claim every other, counts in missed {
    every its, _ in counts {
      its == rank or ((old missed).get(other) is some(had) and had.has(its))
    }
  }

  missed.get_or_insert(place, Map()).get_or_insert(rank, 0) += 1
}
