// An example trip, drawn like a boarding pass. Its stub has the price of each fare that allows it.
import icons { Icon }
import ../rules/examples { Example }
import ../wording { money }

pub view Ticket(example: Example) {
  live trip = example.trip

  <div class="ticket" role="group" aria-label="Example trip">
    <div class="journey">
      <b>
        "{wording.flight(@trip.leaves_on)} "
        <Icon name={icons.arrow_right}/>
        <span class="sr-only">"to"</span>
        " {wording.flight(@trip.returns_on)}"
      </b>
      <small>
        "{wording.length(@trip)}, booked {wording.short_date(@trip.booked_on)} "
        "({wording.ahead(@trip.days_ahead())})"
      </small>
    </div>
    <dl class="stub">
      <dt>{wording.code(example.proposed)}</dt>
      <dd>{money(example.proposed.price())}</dd>
      if example.rival is some(rival) {
        <dt>{wording.code(rival)}</dt>
        <dd>{money(rival.price())}</dd>
      }
    </dl>
  </div>
}
