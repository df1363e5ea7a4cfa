// Shows a proposal's record, and takes the signature that puts the fare on sale.
import widgets/dialog
import ../words/refusals
import ../rules/desk { FareRefusal, SignatureRefusal }
import ../rules/review { Review }
import ../state
import ../words/summary { summarize }
import ./record { RecordSheet }
import ./verdict { Stamp }

// This outlasts the dialog, so that going back to the form doesn't lose what was typed.
var signed_by = ""

pub view SigningDialog(review: Review, edit reason: Text, on.close, on.approve) {
  var refusal: Text? = none
  live summary = summarize(review)

  fn approve() {
    state.approve(review.fare, @signed_by, @reason) catch refused {
      @refusal = match refused {
        FareRefusal(why) => refusals.of_fare(why, review.fare)
        SignatureRefusal(why) => refusals.of_signature(why)
      }

      return
    }

    on.approve()
  }

  <dialog.Dialog class="sheet-dialog" aria-label="Approval record" on.close={on.close()}>
    <div class="sheet-body" tabindex="0" autofocus>
      <RecordSheet route={state.desk.route} review={review} summary={@summary}>
        <Stamp verdict={review.verdict()}/>
      </RecordSheet>
    </div>
    <form class="sheet-foot" on.submit={approve()} on.input={@refusal = none}>
      if @refusal is some(message) { <p class="refusal" role="alert">{message}</p> }
      if review.verdict() == :blocked {
        <p class="grow">"A fare that no trip can use can't be approved."</p>
      } else {
        // A maxlength would cut what's pasted and say nothing, so the limits are left to the desk.
        <label>
          "Approved by" <input autocomplete="name" value={edit @signed_by}/>
        </label>
        <label class="grow">
          if review.verdict() == :clear {
            "Note (optional)"
          } else {
            "Reason for approving it anyway"
          }
          <input autocomplete="off" value={edit @reason}/>
        </label>
      }
      <button type="button" on.click={on.close()}>"Back to the form"</button>
      <button class="primary" disabled={review.verdict() == :blocked}>
        "Approve and put on sale"
      </button>
    </form>
  </dialog.Dialog>
}
