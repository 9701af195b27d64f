fn place(stage: Size) -> Place { Place { stage, group: none } }

test "a household that misses a round has a route of its own" {
  flow = Flow.of([
    Journey { places: [place(0), place(1), place(2)], ending: :finished },
    Journey { places: [place(0), place(2)], ending: :finished },
    Journey { places: [place(0), place(1)], ending: :left(3) },
  ])

  expect flow.counts == Map.of_pairs([
    (Route { from: :start, to: :box(place(0)) }, 3),
    (Route { from: :box(place(0)), to: :box(place(1)) }, 2),
    (Route { from: :box(place(0)), to: :box(place(2)) }, 1),
    (Route { from: :box(place(1)), to: :box(place(2)) }, 1),
    (Route { from: :box(place(1)), to: :end(:left(3)) }, 1),
    (Route { from: :box(place(2)), to: :end(:finished) }, 2),
  ])
}

test "no households make no routes" { expect Flow.of([]).counts.is_empty() }
