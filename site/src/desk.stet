// The month that's being worked on, which is saved in the browser, and the slider that's in hand.
import storage
import extra/undo
import ./example { example_month }
import ./forms/traffic_form { TrafficForm }
import ./forms/typed { Problem }
import ./rules/month { Month, Refusal }
import ./rules/outlook { Outlook }
import ./rules/sent { only_steers }
import ./rules/slider { Slider }
import ./rules/split { Split }
import ./rules/units { Minutes }
import ./words { explain }

// A slider that's being moved. The page shows its effect at once, and saves it when it's let go.
data Grip { slider: Slider, minutes: Minutes }

var grip: Grip? = none

// Each step is a whole month, rate lists and all, so there's a limit on how many are kept.
var history = undo.History<Month>.new(max_steps: 100)

live store = storage.slot("month", example_month(), on.outside_change: start_afresh())

pub live month = @store.value
pub live is_unreadable = @store.is_unreadable

// `settled` is the month as it's saved, and `outlook` also follows the slider that's in hand.
pub live settled = Outlook.of(@month)
pub live outlook = with_grip(@settled, @grip)

// The month if each destination simply went to its lowest rate. No slider affects it.
pub live by_rates = @settled.with_plan(@settled.plan_by_rates())

pub live can_undo = @history.can_undo()
pub live can_redo = @history.can_redo()

// Another tab has changed the month, and going back from here would erase its work.
fn start_afresh() {
  @grip = none
  @history.clear()
}

fn with_grip(take shown: Outlook, held: Grip?) -> Outlook {
  if held is some(it) { shown.replan(it.slider.lane, it.slider.split_at(it.minutes)) }
  shown
}

// Changes the plan, or anything else but the minutes that have been sent. app.stet claims that of
// every closure that's passed here. One that fails leaves the month as it was.
fn change<E>(make_change: fn(edit Month) fails E) fails E {
  @grip = none
  var changed = copy @month
  make_change(edit changed)
  commit(@month, changed)
}

// The claims about a change are about the calls of this function.
fn commit(before: Month, after: Month) {
  proved require before == @month

  if after != before { save(after) }
}

fn save(changed: Month) {
  @history.record(@month)
  @store.set(changed)
}

// Puts in a month that may have other sent minutes.
pub fn replace(other: Month) {
  @grip = none
  if other != @month { save(other) }
}

// Makes a change that may be turned down, and returns the reason if it is.
pub fn attempt(make_change: fn(edit Month) fails Problem | Refusal) -> Text? {
  why_refused(() => change(make_change))
}

// The same for a destination's form, which is where sent minutes are entered and corrected.
pub fn enter_traffic(form: TrafficForm) -> Text? {
  why_refused(() => {
    var changed = copy @month
    form.save(edit changed)
    replace(changed)
  })
}

fn why_refused(work: fn() fails Problem | Refusal) -> Text? {
  work() catch failure {
    return match failure {
      Problem(problem) => problem.message
      Refusal(refusal) => explain(refusal)
    }
  }

  none
}

pub fn undo_change() {
  let_go()
  var earlier = copy @month
  if @history.undo(edit earlier) { @store.set(earlier) }
}

pub fn redo_change() {
  let_go()
  var later = copy @month
  if @history.redo(edit later) { @store.set(later) }
}

pub fn assign(lane: Size, planned: Split) {
  claim before commit(before, after) { only_steers(before, after) }

  change(it => it.assign(lane, planned))
}

// A slider that's in hand keeps the split that it started from, so sliding back restores that.
pub fn slider_for(lane: Size, supplier: Size, partner: Size?) -> Slider? {
  if @grip is some(held) and held.slider.lane == lane and held.slider.supplier == supplier {
    return held.slider
  }

  Slider.of(@outlook, lane, supplier, partner: partner)
}

pub fn hold(slider: Slider, minutes: Minutes) {
  if @grip is some(held) and held.slider != slider { let_go() }
  @grip = Grip { slider, minutes }
}

pub fn put_back() { @grip = none }

pub fn let_go() {
  Grip { slider, minutes } = @grip.take() else return
  assign(slider.lane, slider.split_at(minutes))
}

pub fn assign_all(plan: [Split]) {
  claim before commit(before, after) { only_steers(before, after) }

  change(it => for lane, planned in plan { it.assign(lane, planned) })
}
