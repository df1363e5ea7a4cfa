// An example trip, drawn like a boarding pass. Its stub has the price of each fare that allows it.
import icons { Icon }
import ../rules/examples { Example }
import ../rules/record_text { TicketText }
import ../words/wording

pub view Ticket(example: Example) {
  <PrintedTicket text={wording.ticket(example)}/>
}

pub view PrintedTicket(text: TicketText) {
  <div class="ticket" role="group" aria-label="Example trip">
    <div class="journey">
      <b>
        "{text.leaves} "
        <Icon name={icons.arrow_right}/>
        <span class="sr-only">"to"</span>
        " {text.returns}"
      </b>
      <small>{text.details}</small>
    </div>
    <dl class="stub">
      for i, (code, price) in text.prices key i {
        <dt>{code}</dt>
        <dd>{price}</dd>
      }
    </dl>
  </div>
}
