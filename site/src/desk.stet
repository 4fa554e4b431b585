// The month that's being worked on, and every way in which the page saves it.
//
// A change goes down through three layers, and app.stet claims what may call each of them.
// 1. It's saved by `save_keeping_sent` if it leaves the sent minutes alone, and otherwise by
//    `save_changing_sent`.
// 2. Both of those call `save`, which makes it a step that can be undone.
// 3. That calls `write`, which alone stores a month. Undo, Redo and a report that changes nothing
//    aren't steps, so they call `write` themselves.
import router
import storage
import extra/undo
import widgets/toasts
import ./example { example_month }
import ./forms/report_form { ReportForm }
import ./forms/supplier_form { SupplierForm }
import ./forms/typed { Problem }
import ./rules/month { Month, Refusal }
import ./rules/outlook { Outlook }
import ./rules/sent { keeps_sent, only_adds_sent, only_steers, reprices_nothing }
import ./rules/slider { Slider }
import ./rules/split { Split }
import ./rules/units { Minutes }
import ./sent_change { Cause, Direction }
import ./words { explain }

pub const overtaken = "Another tab had changed the month, so nothing was saved. Try again."

// The month

live store = storage.slot("month", example_month(), on.outside_change: start_afresh())

pub live month = @store.value
pub live is_unreadable = @store.is_unreadable

// How the month will end, as it's saved.
pub live settled = Outlook.of(@month)

// The month if each destination simply went to its lowest rate. No slider affects it.
pub live by_rates = @settled.with_plan(@settled.plan_by_rates())

task guard_unsaved_month {
  run while @store.has_failed

  await router.ask_before_leaving("The month couldn't be saved. Leave without it?")
}

// Another tab has changed the month, and going back from here would erase its work.
fn start_afresh() {
  put_back()
  @history.clear()
}

// The layers of saving

// app.stet claims of every call that no sent minute has moved or has another price.
fn save_keeping_sent(before: Month, after: Month) {
  proved require before == @month

  save(after, none)
}

// `cause` is what Undo and Redo will speak of.
pub fn save_changing_sent(changed: Month, cause: Cause) {
  put_back()
  save(changed, cause)
}

fn save(changed: Month, cause: Cause?) {
  if changed == @month { return }
  earlier = present_version()
  write(changed)
  @history.record(earlier)
  @latest_cause = cause
}

// A tab that was asleep may have missed another's save. It then catches up, and saves nothing,
// since the change was chosen by figures that are out of date.
fn write(changed: Month) {
  shown = copy @month
  was_current = @store.change(stored => {
    if stored != shown { return false }
    stored = changed
    true
  })

  if not was_current { fail Problem { message: overtaken } }
}

// Steering, which changes only the plan

pub fn assign(lane: Size, planned: Split) {
  put_back()
  var changed = copy @month
  changed.assign(lane, planned)
  save_plan(@month, changed)
}

pub fn assign_all(plan: [Split]) {
  put_back()
  var changed = copy @month
  for lane, planned in plan { changed.assign(lane, planned) }

  save_plan(@month, changed)
}

fn save_plan(before: Month, after: Month) {
  proved require before == @month and only_steers(before, after)

  save_keeping_sent(before, after) catch problem { warn(problem) }
}

// The forms' changes, each of which returns the reason if it's refused

// Changes the suppliers or destinations, but no minute that has been sent. app.stet claims that of
// every closure that's passed here. One that fails leaves the month as it was.
pub fn edit_keeping_sent(make_edit: fn(edit Month) fails Problem | Refusal) -> Text? {
  put_back()
  why_refused(() => {
    var changed = copy @month
    make_edit(edit changed)
    save_keeping_sent(@month, changed)
  })
}

// A destination's form has made `after` from `before`. Another tab may have saved while its
// question was open.
pub fn enter_traffic(before: Month, after: Month, is_agreed: Bool) -> Text? {
  // No sent minute is taken off, moved or repriced without a yes.
  proved require is_agreed or only_adds_sent(before, after)

  if before != @month { return overtaken }
  why_refused(() => save_changing_sent(after, :destination_form))
}

// A supplier's form reprices sent minutes when its correction box is on.
pub fn correct_prices(form: SupplierForm) -> Text? {
  proved require form.corrects_sent

  why_refused(() => {
    var changed = copy @month
    form.save(edit changed)
    save_changing_sent(changed, :correction_box)
  })
}

// A report is loaded only into the month that its preview was made from.
pub fn load_report(previewed: Month, form: ReportForm) -> Text? {
  if previewed != @month { return overtaken }
  var changed = copy @month
  form.save(edit changed) catch rejection { return rejection.reasons.join(" ") }
  why_refused(() => save_report(@month, changed, form))
}

fn save_report(before: Month, after: Month, form: ReportForm) {
  // No sent minute is repriced, and none is taken off without the box.
  proved require before == @month and reprices_nothing(before, after, form.outcome(before).falls)
  proved require form.lowers_sent or only_adds_sent(before, after)

  // A report that changes nothing here isn't a step, but the tab may have slept through a save.
  if after == before { write(after) } else { save_changing_sent(after, :report) }
}

pub fn why_refused(work: fn() fails Problem | Refusal) -> Text? {
  work() catch failure {
    return match failure {
      Problem(problem) => problem.message
      Refusal(refusal) => explain(refusal)
    }
  }

  none
}

// This is for a control that has no place of its own to say why.
pub fn warn(problem: Problem) { toasts.show(problem.message, kind: :warning) }

// Undo and Redo

// `cause` is how this month came from the one before, if sent minutes could have changed by that.
data Version { month: Month, cause: Cause? }

var latest_cause: Cause? = none

// Each step is a whole month, rate lists and all, so there's a limit on how many are kept.
var history = undo.History<Version>.new(max_steps: 100)

pub live can_undo = @history.can_undo()
pub live can_redo = @history.can_redo()

fn present_version() -> Version { Version { month: @month, cause: @latest_cause } }

pub fn undo_change() {
  let_go()
  var earlier = present_version()
  if @history.undo(edit earlier) { go_to(earlier, :back, @latest_cause) }
}

pub fn redo_change() {
  let_go()
  var later = present_version()
  if @history.redo(edit later) { go_to(later, :forward, later.cause) }
}

// `crossed` is the cause of the change that's being undone or redone.
fn go_to(version: Version, direction: Direction, crossed: Cause?) {
  notice = if crossed is some(cause) {
    cause.describe(@month, version.month, direction)
  } else {
    none
  }

  write(version.month) catch problem { return warn(problem) }
  @latest_cause = version.cause
  if notice is some(ending) { toasts.show("{direction.command} {ending}.", kind: :warning) }
}

// The slider in hand

// A slider that's being moved. The page shows its effect at once, and saves it when it's let go.
data Grip { slider: Slider, minutes: Minutes }

var grip: Grip? = none

// This is `settled` as it would be if the slider were let go.
pub live outlook = with_grip(@settled, @grip)

fn with_grip(take shown: Outlook, held: Grip?) -> Outlook {
  if held is some(it) { shown.replan(it.slider.lane, it.slider.split_at(it.minutes)) }
  shown
}

// A slider that's in hand keeps the split that it started from, so sliding back restores that.
pub fn slider_for(lane: Size, supplier: Size, partner: Size?) -> Slider? {
  if @grip is some(held) and held.slider.lane == lane and held.slider.supplier == supplier {
    return held.slider
  }

  Slider.of(@outlook, lane, supplier, partner: partner)
}

pub fn hold(slider: Slider, minutes: Minutes) {
  if @grip is some(held) and held.slider != slider { let_go() }
  @grip = Grip { slider, minutes }
}

// Drops the slider without saving it.
pub fn put_back() { @grip = none }

pub fn let_go() {
  Grip { slider, minutes } = @grip.take() else return
  assign(slider.lane, slider.split_at(minutes))
}
