// The approval record. The same sheet is shown before it's signed and afterward.
import ../rules/responses { Response }
import ../words/findings
import ../words/habits
import ../rules/fares { Fare }
import ../rules/offers { Offer }
import ../rules/review { Review }
import ../rules/travelers { Traveler }
import ../rules/record_text { Summary }
import ../words/wording { money }
import ./comparisons { Comparisons }
import ./takings { Net }
import ./short_trip { ShortTripNote }
import ./ticket { Ticket }

pub view RecordSheet(
  route: Str,
  review: Review,
  summary: Summary,
  shows_travelers: Bool = true,
  children: view(),
) {
  live offer = Offer.single(review.fare)

  <article class="record">
    <header>
      <hgroup>
        <p>"Approval record · {route} · as of {wording.date(review.today)}"</p>
        <h2>"{wording.code(@offer)} · {wording.name(@offer)} · {money(review.fare.price)}"</h2>
        <p class="terms">{wording.all_terms(review.fare)}</p>
      </hgroup>
      children()
    </header>
    <Finding summary={summary}/>
    <Contradictions sentences={summary.contradictions}/>
    if review.verdict() != :blocked {
      <Rivals review={review}/>
      <Switchers
        responses={review.responses}
        shows_reactions={shows_travelers}
        shows_money={review.has_passengers()}
      />
    }
    <ComparedWith existing={review.existing}/>
    if shows_travelers { <Travelers travelers={review.travelers}/> }
  </article>
}

view Finding(summary: Summary) {
  <section class="summary">
    <h3>"Finding"</h3>
    <p class="headline">"{summary.headline}."</p>
    if not summary.points.is_empty() { <Sentences sentences={summary.points}/> }
    if summary.short_trip is some(found) { <ShortTripNote found={found}/> }
  </section>
}

view Contradictions(sentences: [Text]) {
  <section class="contradictions">
    <h3>"Contradictory restrictions"</h3>
    if sentences.is_empty() {
      <p class="muted">"None were found."</p>
    } else {
      <Sentences sentences={sentences}/>
    }
  </section>
}

view Sentences(sentences: [Text]) {
  <ul>
    for i, sentence in sentences key i { <li>{sentence}</li> }
  </ul>
}

view Rivals(review: Review) {
  live others = review.comparisons.filter(found => found.standing is not :cheaper(_))

  <section class="undercut">
    <h3>"Fares that it undercuts"</h3>
    if review.undercut().is_empty() {
      <p class="muted">"It undercuts no existing fare."</p>
    } else {
      <Comparisons comparisons={review.undercut()}/>
    }
  </section>
  if not @others.is_empty() {
    <section class="as-cheap">
      <h3>"Fares that cost no more"</h3>
      <Comparisons comparisons={@others}/>
    </section>
  }
}

view Switchers(responses: [Response], shows_reactions: Bool, shows_money: Bool) {
  <section>
    <h3>"Who could switch"</h3>
    if responses.all(response => response.example is none) {
      <p class="muted">"No sample traveler would."</p>
    }
    <div class="switchers">
      for response in responses key response.traveler.name {
        if response.example is none and not response.deterrents.has(:over_limit) { continue }
        <div class={response.traveler.purpose.name}>
          <p>
            <b>{response.traveler.name}</b>
            " · {response.share.taken} of {response.share.trips} {response.traveler.purpose.name} trips"
          </p>
          if shows_reactions {
            <small>
              "{findings.reaction(response)}."
              if shows_money { " " <Net amount={response.takings.net()}/> }
            </small>
          }
          if response.example is some(example) { <Ticket example={example}/> }
        </div>
      }
    </div>
  </section>
}

view ComparedWith(existing: [Fare]) {
  <section class="compared-with">
    <h3>"Fares on sale at the time"</h3>
    if existing.is_empty() { <p class="muted">"There were none."</p> }
    for fare in existing key fare.code {
      <p><b>"{fare.code} {money(fare.price)}"</b>" {wording.all_terms(fare)}"</p>
    }
  </section>
}

view Travelers(travelers: [Traveler]) {
  <section class="travelers">
    <h3>"Travelers at the time"</h3>
    for i, traveler in travelers key i {
      <p>
        <b>{traveler.name}</b>
        ", on {traveler.purpose.name}. {habits.habit(traveler)} {habits.figures(traveler)}"
      </p>
    }
  </section>
}
