import icons { Icon }
import widgets/dialog
import widgets/tabs
import widgets/toasts
import widgets/tooltips
import ./rules/backup { read_backup }
import ./state { Screen }
import ./views/existing { ExistingScreen }
import ./views/proposal { ProposalScreen }
import ./views/records { RecordsScreen }
import ./views/saving { SavingAlerts }
import ./views/travelers { TravelersScreen }

// A restore has no Undo, so it's only made of a file that was accepted, and only after a yes.
claim before state.restore(restored) {
  any read_backup(_) returned found { found == restored }
}

claim before state.restore(_) { dialog.confirm returned true }

view Page() {
  <header class="masthead">
    <div>
      <Icon name={icons.plane_takeoff}/>
      <hgroup>
        <h1>"New Airfare Approval"</h1>
        <p>{state.desk.route}</p>
      </hgroup>
      <tabs.Tabs
        id="screens"
        aria-label="Screens"
        items={Screen.all}
        selected={state.screen}
        on.select={state.show(value)}
      >
        view label(screen) { {screen.title} }
      </tabs.Tabs>
    </div>
  </header>
  <main>
    <SavingAlerts/>
    <tabs.Panel id="screens">
      match state.screen {
        :proposal => <ProposalScreen/>
        :existing => <ExistingScreen/>
        :travelers => <TravelersScreen/>
        :records => <RecordsScreen/>
      }
    </tabs.Panel>
  </main>
  <dialog.ConfirmDialog/>
  <toasts.ToastList/>
  <tooltips.Tooltips/>
}
