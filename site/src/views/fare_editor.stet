// Adds an existing fare, or changes one. As with a proposal, a fare that no trip can use is
// refused.
import widgets/dialog
import ../words/findings
import ../words/refusals
import ../rules/contradictions { deadlocks }
import ../rules/draft { Draft }
import ../rules/fares { Fare }
import ../state
import ./fare_form { FareFields }

// `replacing` is the fare that's being changed, as it was when this opened.
pub view FareEditor(start: Draft, replacing: Fare?, on.close) {
  var draft = start
  var refusals: List<Text> = []
  live title = if replacing is some(opened) { "Edit {opened.code}" } else { "Add an existing fare" }

  fn save() {
    fare = @draft.fare() else {
      @refusals = @draft.problems().map(problem => "{problem.advice}")
      return
    }

    state.file(fare, replacing) catch refused {
      causes =
        deadlocks(fare, state.today).map(cause => findings.deadlock(fare, state.today, cause))
      @refusals = [refusals.refusal(refused, fare)] + causes
      return
    }

    on.close()
  }

  task forget_refusals {
    restart on @draft

    @refusals = []
  }

  <dialog.AlertDialog class="sheet-dialog narrow" aria-label={@title} on.close={on.close()}>
    <form id="fare-editor" class="sheet-body" on.submit={save()}>
      <h2>{@title}</h2>
      <label>
        "Ticket"
        <select value={edit @draft.kind}>
          <option value="round_trip">"Round trip"</option>
          <option value="one_way">"One way"</option>
        </select>
        if @draft.kind == :one_way {
          <small>
            "It buys either flight of a trip. To sell it in one direction only, turn off all the other's days."
          </small>
        }
      </label>
      <FareFields draft={edit @draft}/>
    </form>
    <div class="sheet-foot">
      if not @refusals.is_empty() { <p class="refusal" role="alert">{@refusals.join(" ")}</p> }
      <button on.click={on.close()}>"Cancel"</button>
      <button class="primary" form="fare-editor">"Save fare"</button>
    </div>
  </dialog.AlertDialog>
}
