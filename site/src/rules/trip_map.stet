// Lays a season's trips out in a grid, with a column for each departure and a row for each length
// of stay, and sorts the squares by what the proposed fare would do there.
import ./days { Day, Trip }
import ./diaries { diaries }
import ./fares { DayCount, Fare, Season, Usd }
import ./offers { Offer }
import ./search { Window }
import ./shopping { cheapest }
import ./switching { buys }
import ./travelers { Traveler }

const usual_rows = 22

pub data Square { column: Int, row: Int }

// Row 0 is for stays of `least_nights`.
pub data Grid { season: Season, least_nights: Int, rows: Int }

// A long minimum stay slides the rows up, so that they still show where the fare opens. There are
// more than usual if it takes that to show each of the `marked` squares.
pub fn Grid.of(fare: Fare, marked: [Square] = []) -> Grid {
  wanted_rows = max(usual_rows, marked.map(square => square.row + 1).max() else 0)
  least_nights = if fare.stay.min_nights > 14 { fare.stay.min_nights - 7 } else { 0 }
  Grid {
    season: fare.season,
    least_nights,
    rows: min(wanted_rows, fare.season.size() - least_nights),
  }
}

pub fn Grid.columns(self) -> Int { @season.size() }

// Gives the nearest square whose trip is home by the end of the season.
pub fn Grid.nearest(self, square: Square) -> Square {
  last_column = @columns() - 1 - @least_nights
  column = square.column.clamp(0, last_column)
  Square { column, row: square.row.clamp(0, min(@rows - 1, last_column - column)) }
}

pub fn Grid.trip(self, square: Square, days_ahead: DayCount) -> Trip {
  leaves_on = @season.first + square.column
  returns_on = leaves_on + @least_nights + square.row
  Trip { booked_on: leaves_on - days_ahead, leaves_on, returns_on }
}

pub fn Grid.square(self, trip: Trip) -> Square {
  Square { column: trip.leaves_on - @season.first, row: trip.nights() - @least_nights }
}

// `saves` compares with the cheapest existing offer for the trip, whatever its refund terms.
pub type Outcome = saves(Usd) | only_fare | no_saving | closed | too_late

pub fn outcome(proposed: Offer, rivals: [Offer], trip: Trip, today: Day) -> Outcome {
  if trip.booked_on < today { return :too_late }
  if not proposed.allows(trip) { return :closed }
  best = cheapest(rivals, trip) else return :only_fare
  if best.price() > proposed.price() { :saves(best.price() - proposed.price()) } else { :no_saving }
}

pub data Layer { outcome: Outcome, squares: List<Square> }

// The smallest saving comes first, and the outcomes that aren't savings come last.
pub fn layers(
  grid: Grid,
  fare: Fare,
  rivals: [Offer],
  today: Day,
  days_ahead: DayCount,
) -> List<Layer> {
  proposed = Offer.single(fare)
  var sorted = Map<Outcome, List<Square>>()
  for column in 0..grid.columns() {
    for row in 0..min(grid.rows, grid.columns() - grid.least_nights - column) {
      square = Square { column, row }
      found = outcome(proposed, rivals, grid.trip(square, days_ahead), today)
      sorted.get_or_insert(found, []).push(square)
    }
  }

  sorted
    .map((found, squares) => Layer { outcome: found, squares })
    .sorted_by(layer => order(layer.outcome))
}

fn order(found: Outcome) -> (Int, Int) {
  match found {
    :saves(amount) => (0, amount.units)
    :only_fare => (1, 0)
    :no_saving => (2, 0)
    :closed => (3, 0)
    :too_late => (4, 0)
  }
}

// The dates on which a sample business traveler, booking when they usually do, would buy the fare.
pub fn leaks(fare: Fare, rivals: [Offer], travelers: [Traveler], today: Day) -> List<Square> {
  (grid, proposed) = (Grid.of(fare), Offer.single(fare))
  on_business = travelers.filter(traveler => traveler.purpose == :business)
  var squares = Set<Square>()
  for diary in diaries(on_business, rivals, Window { season: fare.season, today }) {
    for sample in diary.samples {
      if buys(diary.traveler, sample, proposed) { squares.add(grid.square(sample.trip)) }
    }
  }

  squares.keys()
}
