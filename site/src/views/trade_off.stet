// A chart of the total against quality, with the present plan and the best ones to switch to.
import ../best_plans
import ../desk
import ../rules/outlook { Outlook }
import ../search/frontier { Choice, Frontier }
import ../words { money, rough_money }
import ./scale { percent_along }

pub view TradeOff() {
  <section class="panel trade-off">
    <h2>"Price against quality " <small>"Pick a dot to use its plan"</small></h2>
    if desk.settled.remaining() == 0 {
      <p class="muted">"There are no minutes left to steer."</p>
    } else if best_plans.found is some(frontier) {
      <Chart outlook={desk.outlook} choices={frontier.choices}/>
      <Verdict frontier={frontier} by_rates={desk.by_rates}/>
    } else if best_plans.has_failed {
      <p class="muted">"The search couldn't start. Reload the page to try again."</p>
    } else {
      <p class="muted">"Searching for the best plans…"</p>
    }
  </section>
}

// The ranges of quality and of the total that the chart covers.
data Axes { left: F64, right: F64, bottom: F64, top: F64 }

fn Axes.around(spots: [(F64, F64)]) -> Axes {
  (qualities, totals) = (spots.map(it => it.0), spots.map(it => it.1))
  Axes {
    left: qualities.min() else 0.0,
    right: qualities.max() else 0.0,
    bottom: totals.min() else 0.0,
    top: totals.max() else 0.0,
  }
}

fn Axes.place(self, spot: (F64, F64)) -> (F64, F64) {
  (percent_along(spot.0, @left, @right), percent_along(spot.1, @top, @bottom))
}

view Chart(outlook: Outlook, choices: [Choice]) {
  now = (outlook.quality() else return, F64(outlook.total()))
  spots = choices.map(it => (F64(it.points) / F64(outlook.remaining()), F64(it.total)))
  axes = Axes.around(spots + [now])
  places = spots.map(spot => axes.place(spot))
  (x, y) = axes.place(now)

  <div class="chart">
    <div class="y-axis">
      <span>{rough_money(axes.top)}</span><span>{rough_money(axes.bottom)}</span>
    </div>
    <div class="plot">
      <svg viewBox="0 0 100 100" preserveAspectRatio="none" aria-hidden="true">
        <polyline points={places.map(it => "{it.0},{it.1}").join(" ")}/>
      </svg>
      for at, choice in choices key choice.points {
        label = "Use the plan of {money(choice.total)} at quality {spots[at].0.to_fixed(1)}"
        <button
          class="plain choice"
          aria-label={label}
          data-tip={label}
          style.left="{places[at].0}%"
          style.top="{places[at].1}%"
          on.click={desk.assign_all(choice.plan)}
        ></button>
      }
      <div class="now" style.left="{x}%" style.top="{y}%" style.--along="{x}%">
        <span>"Your plan"</span>
      </div>
    </div>
    <div class="x-axis">
      <span>{axes.left.to_fixed(1)}</span>
      <span>"Quality →"</span>
      <span>{axes.right.to_fixed(1)}</span>
    </div>
  </div>
}

view Verdict(frontier: Frontier, by_rates: Outlook) {
  cheapest = frontier.choices.first() else return
  saving = desk.outlook.total() - cheapest.total
  best = if frontier.is_cheapest_certain { "cheapest plan" } else { "cheapest plan found" }

  <p class="verdict muted">
    if saving > 0 { "The {best} is {money(saving)} lower." } else { "Yours is the {best}." }
  </p>
  <div class="row">
    <button class="primary small" disabled={saving <= 0} on.click={desk.assign_all(cheapest.plan)}>
      "Use the cheapest plan"
    </button>
    <button
      class="ghost small"
      disabled={desk.outlook.plan() == by_rates.plan()}
      data-tip="Give each destination to its lowest rate, for {money(by_rates.total())}"
      on.click={desk.assign_all(by_rates.plan())}
    >
      "Route by rates alone"
    </button>
  </div>
}
