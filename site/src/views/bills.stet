// The projected total, and each supplier's bill and progress toward its thresholds.
import icons { Icon }
import ../desk
import ../rules/deal { Bill, Goal, Threshold }
import ../rules/outlook { Outlook }
import ../words { minutes, money }
import ./scale { percent_of }

pub view Bills() {
  <aside class="bills" aria-label="Projected bills">
    <Total outlook={desk.outlook}/>
    <div class="by-supplier">
      for at in 0..desk.outlook.accounts.size { <SupplierBill outlook={desk.outlook} at={at}/> }
    </div>
  </aside>
}

view Total(outlook: Outlook) {
  live sum = outlook.sum_of_bills(outlook.loads)

  <section class="total">
    <h2>"Projected bill for the month"</h2>
    <p class="grand-total">{money(@sum.total())}</p>
    <dl>
      <div><dt>"Calls"</dt><dd>{money(@sum.calls)}</dd></div>
      <div><dt>"Penalties"</dt><dd class.bad={@sum.penalty > 0}>{money(@sum.penalty)}</dd></div>
      <div><dt>"Discounts"</dt><dd class.good={@sum.discount > 0}>{money(-@sum.discount)}</dd></div>
      <div>
        <dt>"Quality" <span class="detail">" of the calls to come"</span></dt>
        <dd>
          if outlook.quality() is some(score) { {score.to_fixed(1)} } else { "–" }
        </dd>
      </div>
    </dl>
  </section>
}

view SupplierBill(outlook: Outlook, at: Size) {
  account = outlook.accounts.get(at) else return
  bill = outlook.bill(at)
  (sent, projected) = (outlook.sent_with(at), outlook.loads[at].minutes)

  <section class="bill tint-{account.hue}" aria-label="Bill from {account.name}">
    <header>
      <h3 class="named">{account.name}</h3>
      <strong>{money(bill.total())}</strong>
    </header>
    <Gauge sent={sent} projected={projected} thresholds={account.deal.thresholds()}/>
    <p class="volume">"{sent.with_commas()} sent + {(projected - sent).with_commas()} planned"</p>
    for threshold in account.deal.thresholds() key threshold.goal {
      <Standing threshold={threshold} projected={projected} bill={bill}/>
    }
  </section>
}

// With a threshold to measure against, the scale holds still until the plan is well past it.
view Gauge(sent: Int, projected: Int, thresholds: [Threshold]) {
  furthest = thresholds.map(it => Int(it.minutes)).max() else 0
  scale = max(projected, furthest * 5 / 4)

  <div class="gauge" aria-hidden="true">
    <div class="planned" style.width="{percent_of(projected, scale)}%"></div>
    <div class="sent" style.width="{percent_of(sent, scale)}%"></div>
    for threshold in thresholds key threshold.goal {
      <div class="notch {threshold.goal.name}" style.left="{percent_of(threshold.minutes, scale)}%">
        <GoalIcon goal={threshold.goal}/>
      </div>
    }
  </div>
}

view Standing(threshold: Threshold, projected: Int, bill: Bill) {
  gap = threshold.minutes - projected
  target = threshold.minutes.with_commas()

  <p class="standing" class.good={gap <= 0} class.bad={gap > 0 and threshold.goal == :promise}>
    <GoalIcon goal={threshold.goal}/>
    <span>
      match (threshold.goal, gap > 0) {
        (
          :promise,
          true,
        ) => "{minutes(gap)} short of the {target} promised: {money(bill.penalty)} penalty"
        (:promise, false) => "Promise of {target} kept, with {minutes(-gap)} to spare"
        (:discount, true) => "{minutes(gap)} short of the discount at {target}"
        (
          :discount,
          false,
        ) => "{money(bill.discount)} discount earned, with {minutes(-gap)} to spare"
      }
    </span>
  </p>
}

pub view GoalIcon(goal: Goal) {
  match goal {
    :promise => <Icon name={icons.flag}/>
    :discount => <Icon name={icons.percent}/>
  }
}
