// The main screen: the form for a new fare, beside everything that its review found.
import icons { Icon }
import storage
import widgets/toasts
import ../rules/fares { Fare }
import ../words/findings
import ../rules/advice { suggestions }
import ../rules/draft { Draft }
import ../rules/review { Review, review }
import ../samples
import ../state
import ./comparisons { ComparisonPanel }
import ./switchers { Switchers }
import ./records
import ./season_map { SeasonMap }
import ../rules/offers { cheapest_first }
import ./signing { SigningDialog }
import ./fare_form { FareFields }
import ./verdict { VerdictPanel }

// Each tab has a proposal of its own, which starts as the one that was changed last in any tab.
live latest_draft = storage.slot("draft", Draft.of(samples.proposal(state.today)))

// It's saved as the tab opens too, when there's no change to warn of. latest_draft warns of those.
live tab_draft = storage.slot("tab-draft", @latest_draft.value, area: :session, shows_notice: false)

var draft = @tab_draft.value

// Why this proposal should be approved. It's typed on the record, but it belongs to the form.
var reason = ""

pub live is_unsaved = @latest_draft.has_failed

// The searches are given the fare without its code and name, so typing those doesn't run them
// again.
live proposed = @draft.fare()
live unlabeled = @proposed.map(fare => fare.unlabeled())
live searched = @unlabeled.map(fare => review(fare, state.desk.fares, state.travelers, state.today))

live advice =
  @unlabeled.map(fare => suggestions(fare, state.desk.fares, state.travelers, state.today)) else []

task save_draft {
  restart on @draft

  // Opening or reloading a tab isn't a change.
  if @draft != @tab_draft.value { @latest_draft.set(@draft) }
  @tab_draft.set(@draft)
}

data Form { draft: Draft, reason: Text = "" }

// Puts in another proposal, and gives back the one that was there.
fn swap_form(take form: Form) -> Form {
  Form { draft: replace(edit @draft, form.draft), reason: replace(edit @reason, form.reason) }
}

// Each call sets a form aside, and its toast swaps that with whatever is in the form by then. So
// neither a later call nor Undo itself throws away what was typed.
pub action start_from(take fare: Fare) {
  overlap if running

  state.show(:proposal)
  fresh = Form { draft: Draft.of(fare) }
  var set_aside = swap_form(fresh)
  if set_aside == fresh { return }
  loop {
    if not await toasts.show_with_button("The form was filled in afresh.", "Undo") { return }
    set_aside = swap_form(set_aside)
    if not await toasts.show_with_button("The earlier form is back.", "Redo") { return }
    set_aside = swap_form(set_aside)
  }
}

// The next proposal is usually for the same season, so that much of the form is kept.
fn start_next() {
  _ = swap_form(Form { draft: Draft { season: @draft.season } })
  records.open_newest()
}

pub view ProposalScreen() {
  <div class="proposal">
    <section class="panel form" aria-label="Proposed fare">
      <header>
        <h2>"Proposed round trip"</h2>
        <button class="ghost small" on.click={start_from(samples.proposal(state.today))}>
          "Load the sample"
        </button>
        <p>"Aim for a fare that vacationers can use and business travelers can't."</p>
      </header>
      <FareFields draft={edit @draft}/>
    </section>
    <div class="results">
      if @proposed is some(fare) and @searched is some(found) {
        <Results found={found.labeled(fare.code, fare.name)}/>
      } else {
        <Unfinished/>
      }
    </div>
  </div>
}

view Results(found: Review) {
  var is_signing = false
  live rivals = cheapest_first(state.desk.fares)

  <VerdictPanel review={found} suggestions={@advice} on.revise={@draft = Draft.of(value)}>
    <footer class="next-step">
      <p>{findings.next_step(found.verdict())}</p>
      <button class="primary" on.click={@is_signing = true}>
        <Icon name={icons.stamp}/>
        "Open the approval record"
      </button>
    </footer>
  </VerdictPanel>
  if @is_signing {
    <SigningDialog
      review={found}
      reason={edit @reason}
      on.close={@is_signing = false}
      on.approve={start_next()}
    />
  }
  if found.verdict() != :blocked {
    <SeasonMap fare={found.fare} rivals={@rivals} travelers={state.travelers} today={found.today}/>
    <Switchers responses={found.responses} shows_money={found.has_passengers()}/>
    <ComparisonPanel review={found}/>
  }
}

view Unfinished() {
  <section class="panel unfinished">
    <Icon name={icons.tickets_plane}/>
    <h2>"Finish the form to try this fare"</h2>
    for mistake in @draft.mistakes() { <p>{mistake.advice}</p> }
  </section>
}
