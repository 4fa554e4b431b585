// The list of dearer routes that would lower the total.
import icons { Icon }
import ../desk
import ../rules/advice { Advice, dearer_routes }
import ../rules/outlook { Outlook }
import ../rules/units { Usd }
import ../words { minutes, money, price }

// The list follows the saved month and not a slider that's in hand. Otherwise it would change
// height during a drag, and push the slider out from under the pointer.
pub view Suggestions() {
  live found = dearer_routes(desk.settled)

  <section class="panel suggestions">
    <h2>"Where a dearer route lowers the total"</h2>
    if @found.is_empty() {
      <p class="settled muted">
        <Icon name={icons.circle_check}/>
        "No single move to a dearer route would lower it now."
      </p>
    }
    <ul tabindex="-1">
      for advice in @found key advice.move.to {
        <Suggestion outlook={desk.settled} advice={advice}/>
      }
    </ul>
    <Comparison plan={desk.outlook} by_rates={desk.by_rates}/>
  </section>
}

view Comparison(plan: Outlook, by_rates: Outlook) {
  (ours, plain) = (plan.sum_of_bills(plan.loads), by_rates.sum_of_bills(by_rates.loads))

  <footer>
    <h3>"Your plan, against routing by rates alone"</h3>
    <dl>
      <Difference label="Calls" amount={ours.calls - plain.calls}/>
      <Difference label="Penalties" amount={ours.penalty - plain.penalty}/>
      <Difference label="Discounts" amount={plain.discount - ours.discount}/>
      <Difference label="Total" amount={ours.total() - plain.total()}/>
    </dl>
  </footer>
}

// `amount` is what this part adds to the bill, so a larger discount is negative.
view Difference(label: Str, amount: Usd) {
  <div>
    <dt>{label}</dt>
    <dd class.good={amount < 0} class.bad={amount > 0}>
      if amount == 0 { "Same" } else if amount > 0 { "+{money(amount)}" } else { {money(amount)} }
    </dd>
  </div>
}

view Suggestion(outlook: Outlook, advice: Advice) {
  move = advice.move
  lane = outlook.lanes.get(move.lane) else return
  (from, to) = (outlook.accounts[move.from], outlook.accounts[move.to])

  <li class="tint-{to.hue}">
    <div>
      <p class="move">
        "Move {minutes(move.minutes)} of " <strong>{lane.traffic.name}</strong> " to "
        <strong class="receiver">{to.name}</strong>
      </p>
      <p class="reason muted">
        "That's {price(lane.price(move.to))} a minute, against {price(lane.price(move.from))} with {from.name}. "
        {effects(outlook, advice)}
      </p>
    </div>
    <button
      class="take"
      aria-label="Save {money(advice.saving)} with {to.name}"
      on.click={desk.assign(move.lane, advice.planned)}
    >
      "Save {money(advice.saving)}"
    </button>
  </li>
}

fn effects(outlook: Outlook, advice: Advice) -> Text {
  before = outlook.sum_of_bills(outlook.loads)
  after = outlook.sum_of_bills(outlook.loads_if(advice.move.lane, advice.planned))
  parts = [
    rise_or_fall("penalties", after.penalty - before.penalty),
    rise_or_fall("discounts", after.discount - before.discount),
  ]

  extra = after.calls - before.calls
  calls = if extra > 0 { "{money(extra)} more" } else { "about the same" }
  "Calls cost {calls}, but {parts.filter_map(part => part).join(" and ")}."
}

fn rise_or_fall(subject: Str, difference: Usd) -> Text? {
  if difference == 0 { return none }
  "{subject} {if difference > 0 { "rise" } else { "fall" }} by {money(difference.abs())}"
}
