// One supplier's share of a destination: its rate, its slider and its minutes.
import widgets/toasts
import ../desk
import ../forms/typed { read_minutes }
import ../rules/outlook { Outlook }
import ../rules/slider { Slider }
import ../rules/stops { lowest }
import ../rules/supplier { Route }
import ../rules/units { Minutes }
import ../words { minutes, money, price }
import ./track { Track }

pub view Share(outlook: Outlook, lane: Size, supplier: Size, route: Route, partner: Size?) {
  account = outlook.accounts.get(supplier) else return
  it = outlook.lanes.get(lane) else return
  planned = it.planned[supplier]
  label = "{it.traffic.name} via {account.name}"

  <div class="share tint-{account.hue}">
    <div class="route">
      <strong class="named">{account.name}</strong>
      <small>"{price(route.price)} by +{route.prefix}"</small>
      <small>"Quality {route.quality}"</small>
    </div>
    if desk.slider_for(lane, supplier, partner) is some(slider) {
      <Track outlook={outlook} slider={slider} planned={planned} label={label}/>
      <div class="amount">
        <MinutesField slider={slider} planned={planned} label={label}/>
        <Saving outlook={outlook} slider={slider} planned={planned} label={label}/>
      </div>
    } else if planned > 0 {
      <p class="fixed muted">"The only route, so it carries all {minutes(planned)}."</p>
    } else {
      <p class="fixed muted">"Nothing is left to send."</p>
    }
  </div>
}

view MinutesField(slider: Slider, planned: Minutes, label: Str) {
  fn enter(typed: Str) {
    count = read_minutes(typed)
    if count is some(wanted) and wanted <= slider.span {
      desk.assign(slider.lane, slider.split_at(wanted))
    } else {
      toasts.show("Enter whole minutes from 0 to {slider.span.with_commas()}.", kind: :warning)
    }
  }

  <input
    inputmode="numeric"
    aria-label="Minutes for {label}"
    value={planned.with_commas()}
    on.change={enter(value)}
  />
}

// Offers the slider's lowest point, if that's below the present total.
view Saving(outlook: Outlook, slider: Slider, planned: Minutes, label: Str) {
  best = lowest(slider.curve(outlook), planned) else return
  saving = outlook.total() - best.total

  if saving > 0 {
    <button
      class="plain saving"
      aria-label="{label}: save {money(saving)}"
      data-tip="Go to this slider's lowest total, at {minutes(best.minutes)}"
      on.click={desk.assign(slider.lane, slider.split_at(best.minutes))}
    >
      "Save {money(saving)}"
    </button>
  }
}
