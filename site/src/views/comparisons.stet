// How the proposal stands against each existing offer, with a trip that both of them allow.
import ../words/comparing
import ../words/findings
import ../rules/comparison { Comparison, Standing }
import ../rules/review { Review }
import ../words/wording
import ./ticket { Ticket }

pub view ComparisonPanel(review: Review) {
  <section class="panel">
    <header>
      <hgroup>
        <h2>"Against the existing fares"</h2>
        <p class="coverage">{findings.coverage(review)}</p>
      </hgroup>
    </header>
    if not review.comparisons.is_empty() { <Comparisons comparisons={review.comparisons}/> }
  </section>
}

pub view Comparisons(comparisons: [Comparison]) {
  <ul class="comparisons">
    for i, found in comparisons key i {
      <li>
        <div>
          <p class="rival">
            <code>{wording.code(found.rival)}</code>
            <b>{wording.name(found.rival)}</b>
            <span class="badge {tone(found.standing)}">{comparing.badge(found)}</span>
          </p>
          <p class="finding">{comparing.sentence(found)}</p>
        </div>
        <Ticket example={found.example}/>
      </li>
    }
  </ul>
}

fn tone(standing: Standing) -> Literal {
  match standing {
    :cheaper(:in_every_way) | :dearer(:in_every_way) => "danger"
    :same_price(:proposal_covers) | :same_price(:rival_covers) => "danger"
    :cheaper(:on_some_trips(_)) => "warning"
    :dearer(_) => "primary"
    else => "neutral"
  }
}
