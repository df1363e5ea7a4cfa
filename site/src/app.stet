import icons { Icon }
import widgets/toasts
import ./state
import ./views/proposal { ProposalScreen }

view Page() {
  <header class="masthead">
    <div>
      <Icon name={icons.plane_takeoff}/>
      <hgroup>
        <h1>"New Airfare Approval"</h1>
        <p>{state.desk.route}</p>
      </hgroup>
    </div>
  </header>
  <main><ProposalScreen/></main>
  <toasts.ToastList/>
}
