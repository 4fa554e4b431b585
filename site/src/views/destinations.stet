// A card for each destination, with a row for each supplier that can carry it.
import icons { Icon }
import locale
import text_search
import extra/data_table/pagination { Pagination }
import ../desk
import ../forms/typed { read_prefix }
import ../rules/breakouts { Breakout, breakouts }
import ../rules/month { Traffic }
import ../rules/outlook { Lane, Outlook }
import ../rules/units { Prefix }
import ../words { minutes, price }
import ./bills { GoalIcon }
import ./share { Share }

// Every slider on the screen is redrawn as one moves, so a long list is shown a page at a time.
const page_size = 12

table Order    | label: Str {
  as_entered   | "In the order entered"
  most_to_come | "Most minutes to come"
}

// This outlasts a visit to another screen.
var order = Order.as_entered

pub view Destinations() {
  var search = ""
  var chosen_page = 1
  live finer = breakouts(desk.month)
  live found = matching(desk.settled.lanes, @search, @order)
  live page_count = max(@found.size.ceil_div(page_size), 1)
  live page = min(@chosen_page, @page_count)
  live shown = @found[(@page - 1) * page_size..min(@page * page_size, @found.size)]

  fn turn_to(number: Int) {
    @chosen_page = number
    Window.scroll_to("remaining")
  }

  <section id="remaining" aria-label="Remaining traffic">
    <header class="list-head">
      <Legend/>
      <div class="finder">
        <select aria-label="Order of destinations" value={edit @order} on.change={@chosen_page = 1}>
          for choice in Order.all { <option value={choice.name}>{choice.label}</option> }
        </select>
        <input
          type="search"
          aria-label="Find a destination"
          placeholder="Find a destination"
          value={edit @search}
          on.input={@chosen_page = 1}
        />
      </div>
    </header>
    if @shown.is_empty() { <p class="empty">"No destination matches that."</p> }
    for (at, code) in @shown key code {
      <Card outlook={desk.outlook} at={at} finer={@finer.get(code) else []}/>
    }
    if @page_count > 1 {
      <Pagination page={@page} page_count={@page_count} on.change={turn_to(value)}/>
    }
  </section>
}

// The position and code of each destination that has this in its name, or begins with these digits.
fn matching(lanes: [Lane], search: Str, chosen: Order) -> List<(Size, Prefix)> {
  digits = read_prefix(search)
  var found = List<(Size, Prefix)>()
  for at, lane in lanes {
    Traffic { name, code, .. } = lane.traffic
    if text_search.contains(name, search.trim())
        or (digits is some(start) and code.starts_with(start)) {
      found.push((at, code))
    }
  }

  // Steering never changes a forecast, and ties keep their order, so no card jumps.
  if chosen == :most_to_come { found.sort_by(((at, _)) => -lanes[at].traffic.forecast) }
  found
}

view Legend() {
  <div>
    <h2>"Slide the remaining minutes"</h2>
    <p class="legend">
      <span>"The line above each slider is the month's total."</span>
      <span><i class="swatch lower"></i>"Lower than now"</span>
      <span><i class="swatch higher"></i>"Higher"</span>
      <span><GoalIcon goal={:promise}/>"Promise cliff"</span>
      <span><GoalIcon goal={:discount}/>"Discount cliff"</span>
    </p>
  </div>
}

view Card(outlook: Outlook, at: Size, finer: [Breakout]) {
  // The supplier that the sliders trade with first. It's kept by name, since positions can change.
  var partner_name = ""
  live partner = outlook.accounts.find_where(account => account.name == @partner_name)

  lane = outlook.lanes.get(at) else return
  rated = supplier_names(outlook, at, true)
  unrated = supplier_names(outlook, at, false)

  <article class="panel destination" aria-label={lane.traffic.name}>
    <header>
      <h3>"{lane.traffic.name} " <span class="code">"+{lane.traffic.code}"</span></h3>
      <p class="muted">"{minutes(lane.traffic.forecast)} to come"</p>
      if rated.size > 2 and lane.traffic.forecast > 0 {
        <PartnerChoice destination={lane.traffic.name} names={rated} chosen={edit @partner_name}/>
      }
    </header>
    for supplier, offer in lane.routes key supplier {
      route = offer else continue
      <Share outlook={outlook} lane={at} supplier={supplier} route={route} partner={@partner}/>
    }
    if not unrated.is_empty() {
      <p class="unrated muted">"No rate from {locale.list(unrated, :disjunction)}"</p>
    }
    <BreakoutNote finer={finer}/>
  </article>
}

view BreakoutNote(finer: [Breakout]) {
  first = finer.first() else return
  others = (finer.size - 1).with_noun("other longer prefix", "other longer prefixes")

  <p class="breakout warning">
    <Icon name={icons.triangle_alert}/>
    <span>
      "{first.supplier} charges {price(first.price)} for +{first.prefix}"
      if finer.size > 1 { ", and there are different prices for {others}" }
      ". If calls go there, enter them as a destination of their own."
    </span>
  </p>
}

view PartnerChoice(destination: Str, names: [Text], edit chosen: Text) {
  <label class="partner">
    "Trade with"
    <select
      aria-label="Supplier to trade with for {destination}"
      value={if names.has(@chosen) { @chosen } else { "" }}
      on.change={@chosen = value}
    >
      <option value="">"the cheapest other"</option>
      for name in names { <option value={name}>{name}</option> }
    </select>
  </label>
}

fn supplier_names(outlook: Outlook, lane: Size, has_rate: Bool) -> List<Text> {
  var names = List<Text>()
  for at, route in outlook.lanes[lane].routes {
    if (route is not none) == has_rate { names.push(outlook.accounts[at].name) }
  }

  names
}
