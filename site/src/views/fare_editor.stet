// Adds an existing fare, or changes one. As with a proposal, a fare that no trip can use is
// refused.
import widgets/dialog
import ../words/findings
import ../words/refusals
import ../rules/contradictions { deadlocks }
import ../rules/desk { EditRefusal, FareRefusal }
import ../rules/draft { Draft }
import ../rules/fares { Fare }
import ../state
import ./fare_form { FareFields }

// `opened` is the fare that's being changed, as it was when this opened.
pub view FareEditor(start: Draft, opened: Fare?, on.close) {
  var draft = start
  var messages: List<Text> = []
  live title = if opened is some(fare) { "Edit {fare.code}" } else { "Add an existing fare" }

  fn save() {
    fare = @draft.fare() else {
      @messages = @draft.mistakes().map(mistake => "{mistake.advice}")
      return
    }

    {
      if opened is some(was) { state.change_fare(was, fare) } else { state.add_fare(fare) }
    } catch refused {
      message = match refused {
        EditRefusal(why) => refusals.of_edit(why)
        FareRefusal(why) => refusals.of_fare(why, fare)
      }

      causes =
        deadlocks(fare, state.today).map(cause => findings.deadlock(fare, state.today, cause))
      @messages = [message] + causes
      return
    }

    on.close()
  }

  task forget_refusal {
    restart on @draft

    @messages = []
  }

  <dialog.AlertDialog class="sheet-dialog narrow" aria-label={@title} on.close={on.close()}>
    <form id="fare-editor" class="sheet-body" on.submit={save()}>
      <h2>{@title}</h2>
      <label>
        "Ticket"
        <select value={edit @draft.kind}>
          <option value="round_trip">"Round trip"</option>
          <option value="one_way">"One way"</option>
        </select>
        if @draft.kind == :one_way {
          <small>
            "It buys either flight of a trip. To sell it in one direction only, turn off all the other's days."
          </small>
        }
      </label>
      <FareFields draft={edit @draft}/>
    </form>
    <div class="sheet-foot">
      if not @messages.is_empty() { <p class="refusal" role="alert">{@messages.join(" ")}</p> }
      <button on.click={on.close()}>"Cancel"</button>
      <button class="primary" form="fare-editor">"Save fare"</button>
    </div>
  </dialog.AlertDialog>
}
