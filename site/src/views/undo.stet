// Offers to put back what was taken off a list. Every such offer runs in one action, so that a
// restore can end them all.
import widgets/toasts
import ../rules/fares { Fare }
import ../rules/travelers { Traveler }
import ../state
import ../words/refusals

pub type Removed = fare(Fare) | traveler(place: Size, traveler: Traveler)

pub action offer(take removed: Removed) {
  overlap if running

  match removed {
    :fare(fare) => if await toasts.show_with_button("{fare.code} is withdrawn.", "Undo") {
      state.put_back(fare) catch _ {
        toasts.show("{fare.code} can't come back, since another fare has its code.", kind: :error)
      }
    }
    :traveler(place, traveler) => if await toasts.show_with_button(
      "{traveler.name} is removed.",
      "Undo",
    ) {
      state.put_traveler_back(place, traveler) catch refused {
        toasts.show("{traveler.name} can't come back. {refusals.of_roster(refused)}", kind: :error)
      }
    }
  }
}

pub fn end_offers() { offer.stop() }
