fn trip_of(sightings: [(Size, Size)]) -> Trip {
  Trip { sightings: sightings.map(((at, step)) => Sighting { at, step }) }
}

fn is_accepted(second_trip: [(Size, Size)]) -> Bool {
  cycle = Cycle {
    steps: [7, 8, 9],
    trips: [trip_of([(0, 0), (1, 1), (2, 2)]), trip_of(second_trip)],
  }

  cycle.is_borne_out([7, 8, 9, 7, 5, 9, 8])
}

test "a trip may miss a step, and pass over a stray one" { expect is_accepted([(3, 0), (5, 2)]) }

test "false evidence is refused" {
  expect not is_accepted([])
  expect not is_accepted([(3, 0)])          // Too little of the loop was seen.
  expect not is_accepted([(3, 0), (4, 1)])  // The history has another step there.
  expect not is_accepted([(5, 2), (6, 1)])  // The steps are out of order.
  expect not is_accepted([(0, 0), (5, 2)])  // The first trip has already used that visit.
  expect not is_accepted([(3, 0), (7, 2)])  // That's past the end of the history.
}
