// What a fare gains or loses, as the verdict, the suggestions and each traveler show it.
import icons { Icon }
import ../words/findings
import ../rules/fares { Usd }
import ../rules/review { Review }

pub view Money(review: Review) {
  <div class="money">
    if review.has_passengers() {
      <p class="total"><Net amount={review.takings.net()}/></p>
      <ul>
        <li><Icon name={icons.user_plus}/>{findings.gain(review.takings)}</li>
        <li><Icon name={icons.trending_down}/>{findings.loss(review.takings)}</li>
      </ul>
    } else {
      <p class="muted">
        "To see what this fare gains or loses, enter passengers on the Travelers screen."
      </p>
    }
  </div>
}

pub view Net(amount: Usd) {
  <span class="net" class.gain={amount > 0} class.loss={amount < 0}>{findings.net(amount)}</span>
}
