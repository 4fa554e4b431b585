// The screen on which the remaining minutes are steered.
import icons { Icon }
import ../desk
import ../example { example_month }
import ../rules/month { Month }
import ../screen
import ./destinations { Destinations }
import ./month_menu
import ./suggestions { Suggestions }
import ./trade_off { TradeOff }

pub view PlanScreen() {
  live is_example = desk.month.suppliers == example_month().suppliers

  if desk.month.destinations.is_empty() {
    <FirstSteps/>
  } else {
    if @is_example { <ExampleNote/> }
    <div class="guidance"><Suggestions/><TradeOff/></div>
    <Destinations/>
  }
}

view ExampleNote() {
  <p class="example-note">
    "This example begins mid-month, behind on a promise to Northlight and close to a discount from Kestrel. Steer it, or "
    <button class="link" on.click={month_menu.replace_month(Month(), "Start an empty month?")}>
      "start your own"
    </button>
    "."
  </p>
}

view FirstSteps() {
  has_suppliers = not desk.month.suppliers.is_empty()

  <section class="panel first-steps">
    <Icon name={icons.route}/>
    <h2>"There's no traffic to steer yet"</h2>
    <p class="muted">
      "First enter your suppliers, with their rates and deals. Then enter each destination's minutes so far and its forecast, and it will get its sliders here."
    </p>
    <div class="row">
      <button class.primary={not has_suppliers} on.click={screen.show(:suppliers)}>
        "1. Enter suppliers"
      </button>
      <button
        class.primary={has_suppliers}
        disabled={not has_suppliers}
        on.click={screen.show(:traffic)}
      >
        "2. Enter traffic"
      </button>
      <button
        class="ghost"
        on.click={month_menu.replace_month(example_month(), "Load the example?")}
      >
        "Load the example"
      </button>
    </div>
  </section>
}
