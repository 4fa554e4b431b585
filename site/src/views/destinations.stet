// A card for each destination, with a row for each supplier that can carry it.
import locale
import widgets/toasts
import ../desk
import ../rules/outlook { Outlook }
import ../rules/slider { Slider }
import ../rules/supplier { Route }
import ../rules/units { Minutes }
import ../typed { read_minutes }
import ../words { minutes, price }
import ./scale { percent_of }
import ./track { Track }

pub view Destinations() {
  <section class="destinations" aria-label="Remaining traffic">
    for at, lane in desk.settled.lanes key lane.traffic.code {
      <Card outlook={desk.outlook} at={at}/>
    }
  </section>
}

view Card(outlook: Outlook, at: Size) {
  lane = outlook.lanes.get(at) else return
  unrated = names_without_rate(outlook, at)

  <article class="panel destination" aria-label={lane.traffic.name}>
    <header>
      <h3>"{lane.traffic.name} " <span class="code">"+{lane.traffic.code}"</span></h3>
      <p class="muted">"{minutes(lane.traffic.forecast)} to come"</p>
    </header>
    for supplier, offer in lane.routes key supplier {
      route = offer else continue
      <Share outlook={outlook} lane={at} supplier={supplier} route={route}/>
    }
    if not unrated.is_empty() {
      <p class="unrated muted">"No rate from {locale.list(unrated, :disjunction)}"</p>
    }
  </article>
}

fn names_without_rate(outlook: Outlook, lane: Size) -> List<Text> {
  var names = List<Text>()
  for at, route in outlook.lanes[lane].routes {
    if route is none { names.push(outlook.accounts[at].name) }
  }

  names
}

view Share(outlook: Outlook, lane: Size, supplier: Size, route: Route) {
  account = outlook.accounts.get(supplier) else return
  it = outlook.lanes.get(lane) else return
  planned = it.planned[supplier]
  label = "{it.traffic.name} via {account.name}"

  <div class="share tint-{account.hue}">
    <div class="route">
      <strong class="named">{account.name}</strong>
      <small>"{price(route.price)} by +{route.prefix}"</small>
      <small>"Quality {route.quality}"</small>
    </div>
    if desk.slider_for(lane, supplier, none) is some(slider) {
      <Track outlook={outlook} slider={slider} planned={planned} label={label}/>
      <div class="amount">
        <MinutesField slider={slider} planned={planned} label={label}/>
        <small>"{percent_of(planned, slider.span).to_fixed(0)}%"</small>
      </div>
    } else if planned > 0 {
      <p class="fixed muted">"The only route, so it carries all {minutes(planned)}."</p>
    } else {
      <p class="fixed muted">"Nothing is left to send."</p>
    }
  </div>
}

view MinutesField(slider: Slider, planned: Minutes, label: Str) {
  fn enter(typed: Str) {
    count = read_minutes(typed)
    if count is some(wanted) and wanted <= slider.span {
      desk.assign(slider.lane, slider.split_at(wanted))
    } else {
      toasts.show("Enter whole minutes from 0 to {slider.span.with_commas()}.", kind: :warning)
    }
  }

  <input
    inputmode="numeric"
    aria-label="Minutes for {label}"
    value={planned.with_commas()}
    on.change={enter(value)}
  />
}
