// The verdict on a proposal, its headline figures, and what could be done about it.
import icons { Icon }
import ../words/findings
import ../words/wording
import ../rules/advice { Suggestion }
import ../rules/fares { Fare }
import ../rules/restrictions { without }
import ../rules/review { Review, Verdict }
import ../rules/switching { Share }
import ../rules/travelers { Purpose }
import ../words/summary { short_trip_of }
import ./takings { Money, Net }
import ./short_trip { ShortTripNote }

table stamp_text(verdict: Verdict) -> Str {
  :blocked      => "Blocked"
  :needs_reason => "Needs a reason"
  :clear        => "Clear"
}

pub view Stamp(verdict: Verdict) {
  <span class="stamp" data-verdict={verdict.name}>{stamp_text(verdict)}</span>
}

pub view ApprovedStamp() {
  <span class="stamp" data-verdict="clear">"Approved"</span>
}

pub view VerdictPanel(
  review: Review,
  suggestions: [Suggestion],
  on.revise: Fare,
  children: view(),
) {
  <section
    class="panel verdict"
    aria-label="Verdict"
    tabindex="-1"
    data-verdict={review.verdict().name}
  >
    <header>
      <hgroup>
        <h2 aria-live="polite">{findings.headline(review)}</h2>
        <p class="tried">
          "Tried {review.tried_dates().with_commas()} pairs of departure and return dates. "
          "The fare allows {review.usable_dates.with_commas()}."
        </p>
      </hgroup>
      <Stamp verdict={review.verdict()}/>
    </header>
    if review.verdict() == :blocked {
      <Deadlocks review={review} on.revise={on.revise(value)}/>
    } else {
      <div class="gauges">
        <Gauge purpose={:vacation} share={review.vacation}/>
        <Gauge purpose={:business} share={review.business}/>
      </div>
      <Money review={review}/>
      if short_trip_of(review) is some(found) { <ShortTripNote found={found}/> }
      <Notes review={review}/>
      if not suggestions.is_empty() {
        <Advice review={review} suggestions={suggestions} on.revise={on.revise(value)}/>
      }
    }
    children()
  </section>
}

view Gauge(purpose: Purpose, share: Share) {
  <div class="gauge {purpose.name}">
    <p>
      <strong>"{share.taken}"</strong>
      " of {share.trips} sample {purpose.name} trips would use it"
    </p>
    <Bar share={share}/>
  </div>
}

pub view Bar(share: Share) {
  <span class="bar" aria-hidden="true">
    <span style.width="{(share.taken * 100).ceil_div(max(share.trips, 1))}%"></span>
  </span>
}

view Notes(review: Review) {
  live sentences = findings.notes(review)

  if not @sentences.is_empty() {
    <ul class="notes">
      for i, sentence in @sentences key i {
        <li><Icon name={icons.triangle_alert}/>{sentence}</li>
      }
    </ul>
  }
}

view Advice(review: Review, suggestions: [Suggestion], on.revise: Fare) {
  <div class="advice">
    <h3>"Ways to keep business out"</h3>
    for suggestion in suggestions key findings.advice(suggestion.change) {
      label = findings.advice(suggestion.change)
      <button
        type="button"
        class="plain"
        on.click={on.revise(suggestion.change.apply(review.fare))}
      >
        <b>{label}<Icon name={icons.arrow_right}/></b>
        <small>
          "Leaves "
          <span class="vacation">"{suggestion.vacation.taken} vacation"</span>
          ", "
          <span class="business">"{suggestion.business.taken} business"</span>
        </small>
        if review.has_passengers() { <Net amount={suggestion.net}/> }
      </button>
    }
  </div>
}

view Deadlocks(review: Review, on.revise: Fare) {
  for i, deadlock in review.deadlocks key i {
    <div class="deadlock">
      <p>{findings.deadlock(review.fare, review.today, deadlock)}</p>
      <div class="row">
        for restriction in deadlock.restrictions {
          <button
            type="button"
            class="small"
            on.click={on.revise(without(review.fare, restriction))}
          >
            if restriction is :out_days | :home_days { "Allow all " } else { "Drop the " }
            {wording.label(restriction)}
          </button>
        }
      </div>
    </div>
  }
}
