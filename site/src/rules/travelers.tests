import ./helpers { march, named, span, trip }

test "a traveler's trips stay in the season, and are booked from today on" {
  window = Window { season: span(1, 25), today: march(-6) }
  expect named("Consultant").trips(window)
    == [trip(-6, 8, 11), trip(-6, 8, 12), trip(1, 15, 18), trip(1, 15, 19), trip(8, 22, 25)]
}
