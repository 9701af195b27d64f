// The team's ranking of the reasons for leaving or missing a round. Rank 0 is the highest.
import ./cleaning
import ./history { Departure, History, Miss }
import ./stages { Stage }

pub data RankedTwice { reason: Text }

// Reads one reason from each line.
pub fn parse(text: Str) -> List<Text> {
  var ranking = List<Text>()
  for line in text.lines() {
    reason = cleaning.tidy(line)
    if reason.is_empty() { continue }
    if ranking.has(reason) { fail RankedTwice { reason } }
    ranking.push(reason)
  }

  ranking
}

// Returns the rank of the one reason that a household is counted under.
pub fn highest(ranking: [Text], departures: [Departure]) -> Size? {
  claim match result {
    some(rank) => is_highest(rank, ranking, departures)
    none => every departure in departures { not ranking.has(departure.reason) }
  }

  ranking.find_where(reason => departures.any(departure => departure.reason == reason))
}

// The household gave the reason of this rank, and none that's ranked above it.
pub spec fn is_highest(rank: Int, ranking: [Text], departures: [Departure]) -> Bool {
  0 <= rank < ranking.size
    and (any departure in departures { departure.reason == ranking[rank] })
    and every departure in departures { not ranking[..rank].has(departure.reason) }
}

// Returns the rank of the one reason that a household is counted under for missing this round.
pub fn highest_for(round: Stage, ranking: [Text], misses: [Miss]) -> Size? {
  claim every rank: Size? {
    (result == rank) == is_highest_for(round, rank, ranking, misses)
  }

  claim has_own_words(result, ranking)

  ranking.find_where(
    reason => misses.any(miss => miss.visit.stage == round and miss.reason == reason)
  )
}

// The household gave the reason of this rank for the round, and none that's ranked above it. With
// no rank, it gave no ranked reason at all.
pub spec fn is_highest_for(round: Stage, rank: Size?, ranking: [Text], misses: [Miss]) -> Bool {
  (if rank is some(at) { at < ranking.size and gave(round, ranking[at], misses) })
    and every at, reason in ranking {
      if at < (rank else ranking.size) { not gave(round, reason, misses) }
    }
}

// The reason of this rank can't be taken for a higher one, or for the lack of one.
pub spec fn has_own_words(rank: Size?, ranking: [Text]) -> Bool {
  at = rank else return true
  at < ranking.size
    and ranking[at] != history.no_reason_recorded
    and every higher in 0..at { ranking[higher] != ranking[at] }
}

spec fn gave(round: Stage, reason: Text, misses: [Miss]) -> Bool {
  any miss in misses { miss.visit.stage == round and miss.reason == reason }
}

// Lists the reasons that some household gave, and that the ranking leaves out.
pub fn unranked(ranking: [Text], histories: [History]) -> List<Text> {
  claim if result.is_empty() {
    every each in histories { are_ranked(ranking, each) }
  }

  var missing = Set<Text>()
  for done, each in histories {
    invariant if missing.is_empty() {
      every earlier in histories[..done] { are_ranked(ranking, earlier) }
    }

    spec before = missing.size
    for departure in each.departures {
      invariant missing.size >= before

      if not ranking.has(departure.reason) { missing.add(departure.reason) }
    }

    spec after_departures = missing.size
    for miss in each.misses {
      invariant missing.size >= after_departures

      if miss.reason is some(reason) and not ranking.has(reason) { missing.add(reason) }
    }
  }

  missing.keys()
}

pub spec fn are_ranked(ranking: [Text], record: History) -> Bool {
  (every departure in record.departures { ranking.has(departure.reason) })
    and every miss in record.misses {
      if miss.reason is some(reason) { ranking.has(reason) }
    }
}
