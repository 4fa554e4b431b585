// A card for each destination, with a row for each supplier that can carry it.
import icons { Icon }
import locale
import widgets/toasts
import ../desk
import ../rules/breakouts { Breakout, breakouts }
import ../rules/outlook { Outlook }
import ../rules/slider { Slider }
import ../rules/stops { lowest }
import ../rules/supplier { Route }
import ../rules/units { Minutes }
import ../forms/typed { read_minutes }
import ../words { minutes, money, price }
import ./track { Track }

pub view Destinations() {
  live finer = breakouts(desk.month)

  <section class="destinations" aria-label="Remaining traffic">
    for at, lane in desk.settled.lanes key lane.traffic.code {
      <Card outlook={desk.outlook} at={at} finer={@finer.get(lane.traffic.code) else []}/>
    }
  </section>
}

view Card(outlook: Outlook, at: Size, finer: [Breakout]) {
  // The supplier that the sliders trade with first. It's kept by name, since positions can change.
  var partner_name = ""
  live partner = outlook.accounts.find_where(account => account.name == @partner_name)

  lane = outlook.lanes.get(at) else return
  rated = supplier_names(outlook, at, true)
  unrated = supplier_names(outlook, at, false)

  <article class="panel destination" aria-label={lane.traffic.name}>
    <header>
      <h3>"{lane.traffic.name} " <span class="code">"+{lane.traffic.code}"</span></h3>
      <p class="muted">"{minutes(lane.traffic.forecast)} to come"</p>
      if rated.size > 2 and lane.traffic.forecast > 0 {
        <PartnerChoice destination={lane.traffic.name} names={rated} chosen={edit @partner_name}/>
      }
    </header>
    for supplier, offer in lane.routes key supplier {
      route = offer else continue
      <Share outlook={outlook} lane={at} supplier={supplier} route={route} partner={@partner}/>
    }
    if not unrated.is_empty() {
      <p class="unrated muted">"No rate from {locale.list(unrated, :disjunction)}"</p>
    }
    <BreakoutNote finer={finer}/>
  </article>
}

view BreakoutNote(finer: [Breakout]) {
  first = finer.first() else return
  others = (finer.size - 1).with_noun("other longer prefix", "other longer prefixes")

  <p class="breakout warning">
    <Icon name={icons.triangle_alert}/>
    <span>
      "{first.supplier} charges {price(first.price)} for +{first.prefix}"
      if finer.size > 1 { ", and there are different prices for {others}" }
      ". If calls go there, enter them as a destination of their own."
    </span>
  </p>
}

view PartnerChoice(destination: Str, names: [Text], edit chosen: Text) {
  <label class="partner">
    "Trade with"
    <select
      aria-label="Supplier to trade with for {destination}"
      value={if names.has(@chosen) { @chosen } else { "" }}
      on.change={@chosen = value}
    >
      <option value="">"the cheapest other"</option>
      for name in names { <option value={name}>{name}</option> }
    </select>
  </label>
}

fn supplier_names(outlook: Outlook, lane: Size, has_rate: Bool) -> List<Text> {
  var names = List<Text>()
  for at, route in outlook.lanes[lane].routes {
    if (route is not none) == has_rate { names.push(outlook.accounts[at].name) }
  }

  names
}

view Share(outlook: Outlook, lane: Size, supplier: Size, route: Route, partner: Size?) {
  account = outlook.accounts.get(supplier) else return
  it = outlook.lanes.get(lane) else return
  planned = it.planned[supplier]
  label = "{it.traffic.name} via {account.name}"

  <div class="share tint-{account.hue}">
    <div class="route">
      <strong class="named">{account.name}</strong>
      <small>"{price(route.price)} by +{route.prefix}"</small>
      <small>"Quality {route.quality}"</small>
    </div>
    if desk.slider_for(lane, supplier, partner) is some(slider) {
      <Track outlook={outlook} slider={slider} planned={planned} label={label}/>
      <div class="amount">
        <MinutesField slider={slider} planned={planned} label={label}/>
        <Saving outlook={outlook} slider={slider} planned={planned} label={label}/>
      </div>
    } else if planned > 0 {
      <p class="fixed muted">"The only route, so it carries all {minutes(planned)}."</p>
    } else {
      <p class="fixed muted">"Nothing is left to send."</p>
    }
  </div>
}

view MinutesField(slider: Slider, planned: Minutes, label: Str) {
  fn enter(typed: Str) {
    count = read_minutes(typed)
    if count is some(wanted) and wanted <= slider.span {
      desk.assign(slider.lane, slider.split_at(wanted))
    } else {
      toasts.show("Enter whole minutes from 0 to {slider.span.with_commas()}.", kind: :warning)
    }
  }

  <input
    inputmode="numeric"
    aria-label="Minutes for {label}"
    value={planned.with_commas()}
    on.change={enter(value)}
  />
}

// Offers the slider's lowest point, if that's below the present total.
view Saving(outlook: Outlook, slider: Slider, planned: Minutes, label: Str) {
  best = lowest(slider.curve(outlook), planned) else return
  saving = outlook.total() - best.total

  if saving > 0 {
    <button
      class="plain saving"
      aria-label="{label}: save {money(saving)}"
      data-tip="Go to this slider's lowest total, at {minutes(best.minutes)}"
      on.click={desk.assign(slider.lane, slider.split_at(best.minutes))}
    >
      "Save {money(saving)}"
    </button>
  }
}
