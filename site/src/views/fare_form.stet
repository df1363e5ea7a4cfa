// The fields of a fare. Both the proposal and the existing fares are entered with these.
import icons { Icon }
import ../rules/draft { Dates, Draft, Mistake, RefundChoice }
import ./inputs { DayPicker, Number }

pub view FareFields(edit draft: Draft) {
  // A new form has no price yet, and that isn't marked in red.
  live mistakes =
    @draft.mistakes().filter(mistake => mistake != :price or not @draft.price.is_blank())

  <div class="fields">
    <div class="field-row identity">
      <label>
        "Code" <input class="code" maxlength="8" autocomplete="off" value={edit @draft.code}/>
      </label>
      <label>"Name" <input maxlength="40" autocomplete="off" value={edit @draft.name}/></label>
      <Number
        label="Price, $"
        mode="decimal"
        text={edit @draft.price}
        is_wrong={@mistakes.has(:price)}
      />
    </div>
    <Mistakes found={@mistakes} among={[:price]}/>
    <fieldset>
      <legend>"When it flies"</legend>
      <div class="field-row">
        <label>"Season starts" <input type="date" value={edit @draft.season.first}/></label>
        <label>"Season ends" <input type="date" value={edit @draft.season.last}/></label>
      </div>
      <Mistakes found={@mistakes} among={[:season, :long_season]}/>
      <DayPicker verb="Leave" days={edit @draft.out_days}/>
      <DayPicker verb="Return" days={edit @draft.home_days}/>
      <Blackouts blackouts={edit @draft.blackouts} season={@draft.season}/>
      <Mistakes found={@mistakes} among={[:blackout]}/>
    </fieldset>
    <Conditions draft={edit @draft} mistakes={@mistakes}/>
    <Refunds draft={edit @draft} mistakes={@mistakes}/>
  </div>
}

view Conditions(edit draft: Draft, mistakes: [Mistake]) {
  live has_stay = @draft.kind == :round_trip

  <fieldset>
    <legend>
      if @has_stay { "Advance purchase and stay" } else { "Advance purchase" }
    </legend>
    <div class="field-row">
      <Number
        label="Days ahead"
        blank="0"
        text={edit @draft.advance_days}
        is_wrong={mistakes.has(:advance_days)}
      />
      if @has_stay {
        <Number
          label="Min. nights"
          blank="0"
          text={edit @draft.min_nights}
          is_wrong={mistakes.has(:min_nights)}
        />
        <Number
          label="Max. nights"
          blank="No limit"
          text={edit @draft.max_nights}
          is_wrong={mistakes.has(:max_nights)}
        />
      }
    </div>
    <Mistakes found={mistakes} among={[:advance_days, :min_nights, :max_nights]}/>
    if @has_stay {
      <label>
        <input type="checkbox" role="switch" checked={edit @draft.needs_saturday}/>
        "Must stay a Saturday night"
      </label>
    }
  </fieldset>
}

view Refunds(edit draft: Draft, mistakes: [Mistake]) {
  <fieldset>
    <legend>"If the trip is canceled"</legend>
    <div class="field-row refund">
      <label>
        "Refund terms"
        <select value={edit @draft.refund}>
          for choice in RefundChoice.all { <option value={choice.name}>{choice.title}</option> }
        </select>
      </label>
      if @draft.refund == :less_fee {
        <Number label="Fee, $" mode="decimal" text={edit @draft.fee} is_wrong={mistakes.has(:fee)}/>
      }
    </div>
    <Mistakes found={mistakes} among={[:fee]}/>
  </fieldset>
}

view Mistakes(found: [Mistake], among: [Mistake]) {
  for mistake in found if among.has(mistake) {
    <p class="mistake">{mistake.advice}</p>
  }
}

// A browser doesn't count two quick clicks together if the pointer slips between them. A key has a
// count of 0, and is never half of a double click.
fn is_double_click(first: PointerEvent, second: PointerEvent) -> Bool {
  is_quick = second.time_stamp - first.time_stamp < 500.0
  is_near = (second.client_y - first.client_y).abs() < second.height
  second.click_count > 1 or (second.click_count == 1 and is_quick and is_near)
}

view Blackouts(edit blackouts: List<Dates>, season: Dates) {
  var last_removal: PointerEvent? = none

  // Removing a blackout puts the next one's button under the pointer.
  fn remove(at: Int, click: PointerEvent) {
    if @last_removal is some(earlier) and is_double_click(earlier, click) { return }
    @last_removal = click
    _ = @blackouts.remove(at)
  }

  for i, _ in @blackouts key i {
    <div class="field-row blackout">
      <label>"Blackout {i + 1} starts" <input type="date" value={edit @blackouts[i].first}/></label>
      <label>"Blackout {i + 1} ends" <input type="date" value={edit @blackouts[i].last}/></label>
      <button
        type="button"
        class="ghost icon small"
        aria-label="Remove blackout {i + 1}"
        on.click={remove(i, event)}
      >
        <Icon name={icons.x}/>
      </button>
    </div>
  }
  <button
    type="button"
    class="link add-blackout"
    on.click={@blackouts.push(Dates { first: season.first, last: season.first })}
  >
    <Icon name={icons.calendar_off}/>
    "Add blackout dates"
  </button>
}
