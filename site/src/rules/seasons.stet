// Finds the days of a proposal's season that the existing fares say nothing about. Everyone who
// flies then counts as a new passenger, which flatters the figures.
import ./days { Day, Span }
import ./fares { Fare }

// Only seasons count, whatever a fare's kind, weekdays or blackouts.
pub spec fn is_unspanned(day: Day, season: Span, existing: [Fare], today: Day) -> Bool {
  existing.size > 0
    and day >= today
    and season.first <= day <= season.last
    and every other in existing { day < other.season.first or day > other.season.last }
}

// Each such day is there once and in order, so the list's size and its first day can be shown.
pub spec fn are_unspanned_days(days: [Day], season: Span, existing: [Fare], today: Day) -> Bool {
  (every day: Day { days.has(day) == is_unspanned(day, season, existing, today) })
    and every at in 1..days.size { days[at - 1] < days[at] }
}

pub fn unspanned_days(season: Span, existing: [Fare], today: Day) -> List<Day> {
  claim are_unspanned_days(result, season, existing, today)

  if existing.is_empty() { return [] }
  var days = List<Day>()
  for day in max(season.first, today)..=season.last {
    invariant every found in days { found < day and is_unspanned(found, season, existing, today) }

    if not existing.any(other => other.season.has(day)) { days.push(day) }
  }

  days
}
