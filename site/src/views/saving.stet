// Warns for as long as what's shown isn't what's saved. The storage's own notice comes only once.
import ../state
import ./proposal

pub view SavingAlerts() {
  if state.is_unreadable {
    <p class="alert warning" role="alert">
      "The saved fares, travelers and records can't be read, so the made-up sample is shown instead. "
      "Changing a fare or a traveler, or signing a record, will save the sample in their place."
    </p>
  }
  if state.is_unsaved or proposal.is_unsaved {
    <p class="alert danger" role="alert">
      "Your latest changes aren't saved, since this browser's storage is full or turned off. "
      "They may be lost when this tab is reloaded or closed."
    </p>
  }
}
