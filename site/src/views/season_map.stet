// A picture of every trip in the season, and the prices of whichever one is picked.
import time { Date }
import ../rules/days { Day, Trip }
import ../rules/fares { DayCount, Fare }
import ../rules/offers { Offer }
import ../rules/restrictions { obstacles }
import ../rules/travelers { Traveler }
import ../rules/trip_map { Grid, Layer, Outcome, Square }
import ../words/wording { money }

// These are kept outside the view, which goes whenever the form is unfinished.
var chosen_days_ahead: DayCount? = none
var wanted = Square { column: 6, row: 3 }

pub view SeasonMap(fare: Fare, rivals: [Offer], travelers: [Traveler], today: Day) {
  // Until the slider is moved, trips are booked early enough for the fare.
  live days_ahead: DayCount = @chosen_days_ahead else max(21, fare.advance_days)
  live unlabeled = fare.unlabeled()
  live leaks = trip_map.leaks(@unlabeled, rivals, travelers, today)
  live grid = Grid.of(fare, marked: @leaks)
  live layers = trip_map.layers(@grid, @unlabeled, rivals, today, @days_ahead)
  live picked = @grid.nearest(@wanted)

  <section class="panel">
    <header>
      <hgroup>
        <h2>"The season, trip by trip"</h2>
        <p>"Each square is a departure date and a length of stay. Pick one to price it."</p>
      </hgroup>
      <label class="lead">
        <span>"Booked {wording.ahead(@days_ahead)}"</span>
        <input
          type="range"
          aria-label="Days booked ahead"
          min="0"
          max={max(90, max(fare.advance_days, @days_ahead))}
          value={@days_ahead}
          on.input={@chosen_days_ahead = value}
        />
      </label>
    </header>
    <div class="chart">
      <StayAxis grid={@grid}/>
      <div class="scroller">
        <div style.min-width="{@grid.columns() * 2}px" style.max-width="{@grid.columns() * 48}px">
          <Squares grid={@grid} layers={@layers} leaks={@leaks} picked={@picked}/>
          <DateAxis grid={@grid}/>
        </div>
      </div>
    </div>
    <Legend layers={@layers} has_leaks={not @leaks.is_empty()}/>
    <Prices
      trip={@grid.trip(@picked, @days_ahead)}
      proposed={:single(fare)}
      rivals={rivals}
      today={today}
    />
  </section>
}

view Squares(grid: Grid, layers: [Layer], leaks: [Square], picked: Square) {
  fn step(columns: Int, rows: Int) {
    from = grid.nearest(@wanted)
    @wanted = grid.nearest(Square { column: from.column + columns, row: from.row + rows })
  }

  // allow(a11y): the arrow keys pick a square too.
  <svg
    viewBox="0 0 {grid.columns()} {grid.rows}"
    preserveAspectRatio="none"
    role="application"
    aria-label="Trips of the season. The arrow keys pick one."
    tabindex="0"
    on.click={
      column = (event.x / event.width * F64(grid.columns())).to_int_clamped(0, grid.columns())
      from_top = (event.y / event.height * F64(grid.rows)).to_int_clamped(0, grid.rows)
      @wanted = Square { column, row: grid.rows - 1 - from_top }
    }
    on.keydown.left.prevent={step(-1, 0)}
    on.keydown.right.prevent={step(1, 0)}
    on.keydown.up.prevent={step(0, 1)}
    on.keydown.down.prevent={step(0, -1)}
  >
    for i, layer in layers key i {
      <path
        class={tone(layer.outcome)}
        fill-opacity={strength(layers, i)}
        d={boxes(grid, layer.squares)}
      />
    }
    <path class="leak halo" d={dots(grid, leaks)}/>
    <path class="leak" d={dots(grid, leaks)}/>
    <path class="picked" d={boxes(grid, [picked])}/>
  </svg>
}

fn boxes(grid: Grid, squares: [Square]) -> Text {
  squares.map(it => "M{it.column}.06 {grid.rows - 1 - it.row}.06h.88v.88h-.88z").join("")
}

// A line of no length with round ends is a dot, which stays round however the picture is stretched.
fn dots(grid: Grid, squares: [Square]) -> Text {
  squares.map(it => "M{it.column}.5 {grid.rows - 1 - it.row}.5h0").join("")
}

table tone(outcome: Outcome) -> Literal {
  :saves(_)  => "saves"
  :only_fare => "only-fare"
  :no_saving => "no-saving"
  :closed    => "closed"
  :too_late  => "too-late"
}

// A larger saving gets a stronger color.
fn strength(layers: [Layer], at: Int) -> F64 {
  savings = layers.count(layer => layer.outcome is :saves(_))
  if at < savings { 0.1 + 0.75 * F64(at + 1) / F64(savings) } else { 1.0 }
}

fn percent(part: Int, whole: Int) -> F64 { F64(part) * 100.0 / F64(whole) }

view StayAxis(grid: Grid) {
  <div class="stay-axis" aria-hidden="true">
    for row in 0..grid.rows if grid.rows <= 7 or (grid.least_nights + row) % 7 == 0 {
      <span style.bottom="{percent(row * 2 + 1, grid.rows * 2)}%">
        {wording.nights(grid.least_nights + row)}
      </span>
    }
  </div>
}

view DateAxis(grid: Grid) {
  <div class="date-axis" aria-hidden="true">
    for column in 0..grid.columns() if is_labeled(grid, column) {
      <span style.left="{percent(column, grid.columns())}%">
        {wording.short_date(grid.season.first + column)}
      </span>
    }
  </div>
}

// A label needs some room on its right, so there are none in the last twelfth of the season.
fn is_labeled(grid: Grid, column: Int) -> Bool {
  if column * 12 > grid.columns() * 11 { return false }
  if grid.columns() <= 45 { return column % 7 == 0 }
  day = Date.from_day_number(grid.season.first + column).day
  day == 1 or (day == 15 and grid.columns() <= 125)
}

view Legend(layers: [Layer], has_leaks: Bool) {
  <ul class="legend">
    for i, layer in layers key i {
      <li>
        <i class={tone(layer.outcome)} style.opacity={strength(layers, i)}></i>
        match layer.outcome {
          :saves(amount) => "Saves {money(amount)}"
          :only_fare => "No other fare"
          :no_saving => "An existing fare is as cheap"
          :closed => "Not allowed"
          :too_late => "Too late to book"
        }
      </li>
    }
    if has_leaks {
      <li><i class="leak"></i>"Business would switch, booking as usual"</li>
    }
  </ul>
}

view Prices(trip: Trip, proposed: Offer, rivals: [Offer], today: Day) {
  live broken = obstacles(proposed, trip).map(restriction => "{wording.label(restriction)}")
  live open = rivals.filter(rival => rival.allows(trip))

  <div class="prices" role="status">
    <p class="picked-trip">
      <b>"{wording.flight(trip.leaves_on)} to {wording.flight(trip.returns_on)}"</b>
      " · {wording.length(trip)}, booked {wording.short_date(trip.booked_on)}"
    </p>
    if trip.booked_on < today {
      <p class="muted">"That booking date has passed."</p>
    } else {
      <ul>
        if @broken.is_empty() {
          <li class="proposed">"{wording.code(proposed)} " <b>{money(proposed.price())}</b></li>
        } else {
          <li class="refused">"Breaks the new fare's {wording.and_list(@broken)}"</li>
        }
        for i, rival in @open key i {
          <li>"{wording.code(rival)} " <b>{money(rival.price())}</b></li>
        }
      </ul>
    }
  </div>
}
