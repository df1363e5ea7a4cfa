// Adds a traveler, or changes one.
import widgets/dialog
import ../rules/traveler_draft { Mistake, TravelerDraft }
import ../rules/travelers { Traveler }
import ../state
import ../words/refusals
import ./inputs { DayPicker, Number }

// `opened` is the traveler who's being changed, as they were when this opened.
pub view TravelerEditor(opened: Traveler?, on.close) {
  var draft = opened.map(traveler => TravelerDraft.of(traveler)) else TravelerDraft {}
  var mistakes: List<Mistake> = []
  var refusal: Text? = none
  live title = if opened is some(traveler) { "Edit {traveler.name}" } else { "Add a traveler" }

  fn save() {
    traveler = @draft.traveler() else {
      @mistakes = @draft.mistakes()
      @refusal = @mistakes.map(mistake => "{mistake.advice}").join(" ")
      return
    }

    {
      if opened is some(was) {
        state.change_traveler(was, traveler)
      } else {
        state.add_traveler(traveler)
      }
    } catch refused {
      @refusal = refusals.of_roster(refused)
      return
    }

    on.close()
  }

  task forget_refusal {
    restart on @draft

    (@mistakes, @refusal) = ([], none)
  }

  <dialog.AlertDialog class="sheet-dialog narrow" aria-label={@title} on.close={on.close()}>
    <form id="traveler-editor" class="sheet-body" on.submit={save()}>
      <h2>{@title}</h2>
      <div class="field-row">
        <label>
          "Name"
          <input autocomplete="off" aria-invalid={@mistakes.has(:name)} value={edit @draft.name}/>
        </label>
        <label>
          "Purpose"
          <select value={edit @draft.purpose}>
            <option value="vacation">"Vacation"</option>
            <option value="business">"Business"</option>
          </select>
        </label>
      </div>
      <DayPicker verb="Leave" days={edit @draft.leaves}/>
      <div class="field-row">
        <Number
          label="Min. nights"
          blank="0"
          text={edit @draft.min_nights}
          is_wrong={@mistakes.has(:min_nights) or @mistakes.has(:stay_order)}
        />
        <Number
          label="Max. nights"
          text={edit @draft.max_nights}
          is_wrong={@mistakes.has(:max_nights) or @mistakes.has(:stay_order)}
        />
        <Number
          label="Days ahead"
          blank="0"
          text={edit @draft.days_ahead}
          is_wrong={@mistakes.has(:days_ahead)}
        />
      </div>
      <label>
        <input type="checkbox" role="switch" checked={edit @draft.needs_refund}/>
        "Needs a refundable ticket"
      </label>
      <div class="field-row">
        <Number
          label="Passengers a trip"
          blank="0"
          text={edit @draft.passengers}
          is_wrong={@mistakes.has(:passengers)}
        />
        <Number
          label="Limit each, $"
          blank="No limit"
          mode="decimal"
          text={edit @draft.limit}
          is_wrong={@mistakes.has(:limit)}
        />
      </div>
    </form>
    <div class="sheet-foot">
      if @refusal is some(message) { <p class="refusal" role="alert">{message}</p> }
      <button on.click={on.close()}>"Cancel"</button>
      <button class="primary" form="traveler-editor">"Save traveler"</button>
    </div>
  </dialog.AlertDialog>
}
