// Who could switch: each sample traveler, with an example of a trip that they'd move to the fare.
import icons { Icon }
import ../words/findings
import ../words/habits
import ../rules/responses { Response }
import ../rules/travelers { Purpose }
import ./takings { Net }
import ./ticket { Ticket }
import ./verdict { Bar }

pub view Switchers(responses: [Response], shows_money: Bool) {
  <section class="panel">
    <header>
      <hgroup>
        <h2>"Who could switch"</h2>
        <p>
          "Each sample traveler keeps their dates, and buys the cheapest ticket that suits, up to their limit. Open one for an example."
        </p>
      </hgroup>
    </header>
    <div class="groups">
      for purpose in [Purpose.vacation, Purpose.business] {
        <div class="group {purpose.name}">
          <h3>"On {purpose.name}"</h3>
          for response in responses
              if response.traveler.purpose == purpose
              key response.traveler.name {
            <Switcher response={response} shows_money={shows_money}/>
          }
        </div>
      }
    </div>
  </section>
}

view Switcher(response: Response, shows_money: Bool) {
  <details class="switcher" aria-label={response.traveler.name}>
    <summary>
      <span class="who">
        <b>{response.traveler.name}</b>
        <small>{findings.reaction(response)}</small>
        if shows_money { <Net amount={response.takings.net()}/> }
      </span>
      <span class="tally">
        "{response.share.taken} of {response.share.trips}"
        <Bar share={response.share}/>
      </span>
      <Icon name={icons.chevron_down}/>
    </summary>
    <p class="habit">{habits.habit(response.traveler)}</p>
    if shows_money and response.share.taken > 0 {
      <p class="passengers">
        "{findings.gain(response.takings)} {findings.loss(response.takings)}"
      </p>
    }
    if response.example is some(example) { <Ticket example={example}/> }
  </details>
}
