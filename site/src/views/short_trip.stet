// The finding that a fare is open to short weekday trips, as the verdict and the record show it.
import icons { Icon }
import ../rules/record_text { ShortTrip }
import ./ticket { PrintedTicket }

pub view ShortTripNote(found: ShortTrip) {
  <div class="short-trip">
    <Icon name={icons.triangle_alert}/>
    <p>{found.sentence}</p>
    <PrintedTicket text={found.ticket}/>
  </div>
}
