import ./fares { Stay }
import ./helpers { march, round_trip, span, trip }

test "each square gets the outcome of its own trip" {
  fare = Fare { ..round_trip("NEW", 300), season: span(1, 4), stay: Stay { max_nights: 1 } }
  rivals = [
    Offer.single(Fare { ..round_trip("DEAR", 350), season: span(2, 3) }),
    Offer.single(Fare { ..round_trip("SAME", 300), season: span(4, 4) }),
  ]
  found = layers(Grid.of(fare), fare, rivals, march(0), 2)
  expect found.map(layer => (layer.outcome, layer.squares.map(it => (it.column, it.row)))) == [
    (:saves(50), [(1, 0), (1, 1), (2, 0)]),
    (:only_fare, [(2, 1)]),
    (:no_saving, [(3, 0)]),
    (:closed, [(1, 2)]),
    (:too_late, [(0, 0), (0, 1), (0, 2), (0, 3)]),
  ]
}

test "a long minimum stay slides the rows up" {
  grid = Grid.of(Fare { ..round_trip("NEW", 300), stay: Stay { min_nights: 20 } })
  expect grid.trip(Square { column: 2, row: 7 }, 1) == trip(2, 3, 23)
  expect grid.square(trip(2, 3, 23)) == Square { column: 2, row: 7 }
}

test "the nearest square is always a trip in the season" (column: i8, row: i8) {
  grid = Grid.of(Fare { ..round_trip("NEW", 300), stay: Stay { min_nights: each(0, 15, 27) } })
  found = grid.trip(grid.nearest(Square { column, row }), 0)
  expect grid.season.has(found.leaves_on) and grid.season.has(found.returns_on)
}
