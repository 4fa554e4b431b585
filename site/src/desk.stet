// The month that's being worked on, which is saved in the browser, and the slider that's in hand.
import storage
import ./example { example_month }
import ./rules/month { Month, Refusal }
import ./rules/outlook { Outlook }
import ./rules/slider { Slider }
import ./rules/split { Split }
import ./rules/units { Minutes }

// A slider that's being moved. The page shows its effect at once, and saves it when it's let go.
data Grip { slider: Slider, minutes: Minutes }

var grip: Grip? = none

live store = storage.slot("month", example_month(), on.outside_change: @grip = none)

pub live month = @store.value

// `settled` is the month as it's saved, and `outlook` also follows the slider that's in hand.
pub live settled = Outlook.of(@month)
pub live outlook = with_grip(@settled, @grip)

fn with_grip(take shown: Outlook, held: Grip?) -> Outlook {
  if held is some(it) { shown.replan(it.slider.lane, it.slider.split_at(it.minutes)) }
  shown
}

// Every change to the month comes through here. One that fails leaves the month as it was.
pub fn change<E>(make_change: fn(edit Month) fails E) fails E {
  @grip = none
  var changed = copy @month
  make_change(edit changed)
  if changed != @month { @store.set(changed) }
}

pub fn assign(lane: Size, planned: Split) { change(it => it.assign(lane, planned)) }

// A slider that's in hand keeps the split that it started from, so sliding back restores that.
pub fn slider_for(lane: Size, supplier: Size, partner: Size?) -> Slider? {
  if @grip is some(held) and held.slider.lane == lane and held.slider.supplier == supplier {
    return held.slider
  }

  Slider.of(@outlook, lane, supplier, partner: partner)
}

pub fn hold(slider: Slider, minutes: Minutes) {
  if @grip is some(held) and held.slider != slider { let_go() }
  @grip = Grip { slider, minutes }
}

pub fn let_go() {
  Grip { slider, minutes } = @grip.take() else return
  assign(slider.lane, slider.split_at(minutes))
}

pub fn assign_all(plan: [Split]) {
  change(it => for lane, planned in plan { it.assign(lane, planned) })
}
