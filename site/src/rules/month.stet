// A month's suppliers, traffic and plan, the rules that it always keeps, and its edits. Other
// modules can change one only through the functions here and in its parts, each of which has to
// keep the claims on its type.
part month_dial_codes, month_saved

import json { Json }
import unicode
import ./batches { Batches, each_minute, resized }
import ./dial_codes {
  Breakdown, Falls, FigureKey, Fractions, parts_in, staying, with_dial_codes, without_supplier,
}
import ./fitting { can_be_planned, fitted, follows_plan, keeps_split }
import ./sent { drops_idle_supplier, keeps_sent, only_notes_dial_codes, only_reprices }
import ./sent_prices {
  can_be_priced, is_each_priced, is_priced_afresh, is_priced_after, priced, priced_afresh,
  prices_each,
}
import ./split { Split, left_to_send }
import ./supplier { Supplier, is_cheapest, is_rated, routes_to, unrated }
import ./units { Minutes, Name, Prefix }

// What the manager knows about a destination. `sent` has the minutes that each supplier has carried
// so far, and `forecast` is how many are still to come.
pub data Traffic { name: Name, code: Prefix, sent: Split, forecast: Minutes }
pub Traffic is Json

// `kept` has the prices of each supplier's sent minutes.
pub data Destination { traffic: Traffic, planned: Split, kept: List<Batches> }

// Each list of minutes or prices has an entry for every supplier, in the order of `suppliers`.
//
// `fractions` has the dial codes of reported figures that were under half a minute. Those round to
// nothing and are never billed, but a later report mustn't take them for new calls.
pub type Month {
  pub readonly suppliers: List<Supplier>,
  pub readonly destinations: List<Destination>,
  pub readonly fractions: Fractions,
}
  claim every it in @destinations {
    it.traffic.sent.size == @suppliers.size and it.planned.size == @suppliers.size
  }
  // The forms find a destination by its prefix and a supplier by its name, so each is unique.
  claim @destinations.all_distinct(it => it.traffic.code)
  claim every at, it in @suppliers { is_name_free(@suppliers, it.name, at) }
  // The remaining whole minutes are all assigned.
  claim every it in @destinations { it.planned.sum() == it.traffic.forecast }
  // A supplier with no rate for a destination has none of its remaining minutes.
  claim every it in @destinations {
    every at in 0..@suppliers.size {
      @suppliers[at].has_rate_for(it.traffic.code) or it.planned[at] == 0
    }
  }
  // Each minute that's been sent has one price.
  claim every it in @destinations { is_each_priced(it.kept, it.traffic.sent) }
  // Minutes already sent keep their place, their price and their dial code, except where a
  // destination's figures are entered or a supplier's prices are corrected.
  claim every pub method except [
    add_destination,
    update_destination,
    record_sent,
    record_dial_codes,
    correct_prices,
  ] { keeps_sent(old self, self) }

pub type Refusal =
  | code_taken(by: Name)
  | name_taken(Name)
  | no_route(destination: Name)
  | sent_without_rate(supplier: Name, destination: Name)
  | already_sent(supplier: Name, destination: Name)
  | too_many_to_come(destination: Name)

// Makes a month that has no traffic yet.
pub fn Month.new(take suppliers: List<Supplier> = []) -> Month {
  require has_unique_names(suppliers)

  Month { suppliers, destinations: [], fractions: Fractions() }
}

// Whether this assigns all of a destination's remaining minutes, and only to suppliers with a rate.
pub fn Month.allows(self, traffic: Traffic, planned: [Minutes]) -> Bool {
  claim result
    == (planned.sum() == traffic.forecast and is_rated(@suppliers, traffic.code, planned))

  planned.size == @suppliers.size
    and planned.sum() == traffic.forecast
    and unrated(@suppliers, traffic.code, planned) is none
}

// Changes where one destination's remaining minutes go, and nothing else.
pub fn Month.assign(edit self, at: Size, take planned: Split) {
  require at < @destinations.size and @allows(@destinations[at].traffic, planned)
  claim identical(@suppliers, old @suppliers) and @fractions == old @fractions
  claim @destinations
    == old @destinations.with_item_at(at, Destination { ..old @destinations[at], planned })

  @destinations[at].planned = planned
}

pub fn Month.find_destination(self, code: Str) -> Size? {
  claim every at, it in @destinations { (result == at) == (it.traffic.code == code) }

  @destinations.find_where(it => it.traffic.code == code)
}

fn Month.check_code_is_free(self, code: Prefix, except: Size?) {
  for at, other in @destinations {
    if other.traffic.code == code and except != at { fail Refusal.code_taken(other.traffic.name) }
  }
}

// A new destination's traffic starts on its cheapest route.
pub fn Month.add_destination(edit self, take traffic: Traffic) {
  require traffic.sent.size == @suppliers.size
  claim if fails { identical(self, old self) }
  claim identical(@suppliers, old @suppliers)
  claim if succeeds {
    @destinations.last() is some(added)
      and @destinations == old @destinations + [added]
      and added.traffic == traffic
      and is_priced_afresh(@suppliers, traffic, added.kept)
      and every at, minutes in added.planned {
        minutes == 0 or is_cheapest(routes_to(@suppliers, traffic.code), at)
      }
  }

  claim if succeeds { @traffic() == old @traffic() + [traffic] }
  claim succeeds
    == (is_rated(@suppliers, traffic.code, traffic.sent)
      and can_be_planned(@suppliers, traffic)
      and old @traffic().all(it => it.code != traffic.code))

  @check_code_is_free(traffic.code, none)
  kept = priced_afresh(@suppliers, traffic)
  @destinations.push(fitted(@suppliers, traffic, List.filled(@suppliers.size, 0), kept))
}

// Records the figures from a destination's form.
pub fn Month.update_destination(edit self, at: Size, take traffic: Traffic) {
  require at < @destinations.size and traffic.sent.size == @suppliers.size
  claim if fails { identical(self, old self) }
  claim identical(@suppliers, old @suppliers)
  claim @destinations == (old @destinations).with_item_at(at, @destinations[at])
  claim if succeeds { @traffic() == old @traffic().with_item_at(at, traffic) }
  claim if succeeds {
    earlier = old @destinations[at]
    if traffic.code == earlier.traffic.code and traffic.forecast < earlier.traffic.forecast {
      follows_plan(@suppliers, earlier, @destinations[at])
    } else {
      keeps_split(@suppliers, earlier.planned, @destinations[at])
    }
  }

  claim if succeeds {
    if traffic.code == old @destinations[at].traffic.code {
      is_priced_after(old @destinations[at].kept, @suppliers, traffic, @destinations[at].kept)
    } else {
      is_priced_afresh(@suppliers, traffic, @destinations[at].kept)
    }
  }

  claim succeeds
    == (can_be_priced(@suppliers, old @destinations[at].traffic, traffic)
      and can_be_planned(@suppliers, traffic)
      and every place, other in old @destinations {
        place == at or other.traffic.code != traffic.code
      })

  @check_code_is_free(traffic.code, at)
  was = @destinations[at]
  kept = if traffic.code == was.traffic.code {
    priced(@suppliers, traffic, was.kept)
  } else {
    priced_afresh(@suppliers, traffic)
  }

  wanted = if traffic.code == was.traffic.code and traffic.forecast < was.traffic.forecast {
    left_to_send(was.planned, was.traffic.sent, traffic.sent)
  } else {
    was.planned
  }

  @destinations[at] = fitted(@suppliers, traffic, wanted, kept)
}

// Records a destination's figures from a report, whose new minutes always use up their own plan.
pub fn Month.record_sent(edit self, at: Size, sent: Split, forecast: Minutes, falls: Falls) {
  require at < @destinations.size and sent.size == @suppliers.size
  spec earlier = old @destinations[at]
  spec wanted = Traffic { ..earlier.traffic, sent, forecast }
  claim if fails { identical(self, old self) }
  claim identical(@suppliers, old @suppliers)
  claim @destinations == (old @destinations).with_item_at(at, @destinations[at])
  claim if succeeds {
    @destinations[at].traffic == wanted
      and is_priced_after(
        staying(earlier.kept, wanted.code, falls),
        @suppliers,
        wanted,
        @destinations[at].kept,
      )
      and follows_plan(@suppliers, earlier, @destinations[at])
  }

  claim if falls.is_empty() {
    succeeds
      == (can_be_priced(@suppliers, earlier.traffic, wanted) and can_be_planned(@suppliers, wanted))
  }

  claim if falls.is_empty() and wanted == earlier.traffic {
    succeeds and @destinations == old @destinations
  }

  was = @destinations[at]
  traffic = Traffic { ..was.traffic, sent, forecast }
  kept = priced(@suppliers, traffic, staying(was.kept, traffic.code, falls))
  left = left_to_send(was.planned, was.traffic.sent, traffic.sent)
  @destinations[at] = fitted(@suppliers, traffic, left, kept)
}

// Minutes that have been sent are still owed for, so their destination has to stay.
pub fn Month.remove_destination(edit self, at: Size) {
  require at < @destinations.size
  claim succeeds == old @destinations[at].traffic.sent.all(minutes => minutes == 0)
  claim identical(@suppliers, old @suppliers)
  claim @destinations == if succeeds { old @destinations.without(at) } else { old @destinations }

  traffic = @destinations[at].traffic
  if traffic.sent.find_where(minutes => minutes > 0) is some(carrier) {
    fail Refusal.already_sent(@suppliers[carrier].name, traffic.name)
  }

  @destinations.remove(at)
}

pub fn Month.find_supplier(self, name: Str) -> Size? {
  claim every at, it in @suppliers { (result == at) == (it.name == name) }

  @suppliers.find_where(it => it.name == name)
}

// Names that differ only in case count as the same.
spec fn is_name_free(suppliers: [Supplier], name: Name, except: Size?) -> Bool {
  every at, other in suppliers {
    except == at or unicode.name_key(other.name) != unicode.name_key(name)
  }
}

fn check_name_is_free(suppliers: [Supplier], name: Name, except: Size?) {
  claim succeeds == is_name_free(suppliers, name, except)

  for at, other in suppliers {
    if unicode.name_key(other.name) == unicode.name_key(name) and except != at {
      fail Refusal.name_taken(other.name)
    }
  }
}

fn has_unique_names(suppliers: [Supplier]) -> Bool {
  claim result == every at, it in suppliers { is_name_free(suppliers, it.name, at) }

  for at, supplier in suppliers {
    check_name_is_free(suppliers, supplier.name, at) catch _ { return false }
  }

  true
}

// A new supplier comes last, and starts with no traffic.
pub fn Month.add_supplier(edit self, take supplier: Supplier) {
  claim if fails { identical(self, old self) }
  claim if succeeds { @suppliers == old @suppliers + [supplier] }
  claim if succeeds { @destinations == (old @destinations).map(with_new_supplier) }
  claim succeeds == is_name_free(old @suppliers, supplier.name, none)

  check_name_is_free(@suppliers, supplier.name, none)
  @destinations = @destinations.map(with_new_supplier)
  @suppliers.push(supplier)
}

fn with_new_supplier(destination: Destination) -> Destination {
  claim result.traffic == Traffic { ..destination.traffic, sent: destination.traffic.sent + [0] }
  claim result.planned == destination.planned + [0]
  claim result.kept == destination.kept + [Batches()]

  var widened = destination
  widened.traffic.sent.push(0)
  widened.planned.push(0)
  widened.kept.push([])
  widened
}

// Changes a supplier's rates or its deal. Planned minutes that lose their rate go to the cheapest
// other route. The change is refused if there's none. Sent minutes keep their prices.
pub fn Month.update_supplier(edit self, at: Size, take supplier: Supplier) {
  require at < @suppliers.size
  claim if fails { identical(self, old self) }
  claim if succeeds { @suppliers == old @suppliers.with_item_at(at, supplier) }
  claim @traffic() == old @traffic()
  claim every place, it in old @destinations {
    keeps_split(@suppliers, it.planned, @destinations[place])
  }

  claim succeeds
    == (is_name_free(old @suppliers, supplier.name, at) and every it in old @destinations {
      can_be_planned((old @suppliers).with_item_at(at, supplier), it.traffic)
    })

  check_name_is_free(@suppliers, supplier.name, at)
  var suppliers = copy @suppliers
  suppliers[at] = supplier
  var destinations = List<Destination>()
  for it in @destinations {
    destinations.push(fitted(suppliers, it.traffic, it.planned, it.kept))
  }

  self = Month { suppliers, destinations, fractions: @fractions }
}

// Prices all of a supplier's sent minutes by its present list, as when an earlier one was mistyped.
pub fn Month.correct_prices(edit self, at: Size) {
  require at < @suppliers.size
  claim if fails { identical(self, old self) }
  claim identical(@suppliers, old @suppliers)
  claim succeeds == every it in old @destinations {
    it.traffic.sent[at] == 0 or @suppliers[at].has_rate_for(it.traffic.code)
  }

  claim if succeeds { @is_priced_by_list(at) }
  claim only_reprices(old self, self, at)
  claim every place, it in old @destinations { @destinations[place].planned == it.planned }

  supplier = @suppliers[at]
  var destinations = List<Destination>()
  for it in @destinations {
    Traffic { name, code, sent, .. } = it.traffic
    afresh = resized([], sent[at], supplier.route_to(code)?.price)
      else fail Refusal.sent_without_rate(supplier.name, name)
    var corrected = it
    corrected.kept[at] = with_dial_codes(afresh, code, parts_in(it.kept[at], code))
    destinations.push(corrected)
  }

  @destinations = destinations
}

// Every minute that this supplier has sent has today's price.
pub spec fn Month.is_priced_by_list(self, at: Size) -> Bool {
  at < @suppliers.size and every it in @destinations {
    every price in each_minute(it.kept[at]) {
      @suppliers[at].route_to(it.traffic.code)?.price == price
    }
  }
}

// A supplier that has carried minutes still has a bill to send, so it has to stay.
pub fn Month.remove_supplier(edit self, at: Size) {
  require at < @suppliers.size
  claim if fails { identical(self, old self) }
  claim if succeeds { @suppliers == old @suppliers.without(at) }
  claim succeeds == every it in old @destinations {
    it.traffic.sent[at] == 0
      and (it.traffic.forecast == 0
        or (old @suppliers).without(at).any(other => other.has_rate_for(it.traffic.code)))
  }

  claim if succeeds {
    @destinations.size == old @destinations.size and every place, it in old @destinations {
      @destinations[place].traffic == Traffic { ..it.traffic, sent: it.traffic.sent.without(at) }
        and keeps_split(@suppliers, it.planned.without(at), @destinations[place])
    }
  }

  var suppliers = copy @suppliers
  leaving = suppliers.remove(at)
  var destinations = List<Destination>()
  for destination in @destinations {
    var traffic = destination.traffic, wanted = copy destination.planned, kept = destination.kept
    if traffic.sent.remove(at) > 0 { fail Refusal.already_sent(leaving.name, traffic.name) }
    wanted.remove(at)
    kept.remove(at)
    destinations.push(fitted(suppliers, traffic, wanted, kept))
  }

  self = Month { suppliers, destinations, fractions: without_supplier(@fractions, at) }

  // This names the case of `keeps_sent` that applies.
  prove drops_idle_supplier(old self, self, at)
}

spec fn Month.traffic(self) -> [Traffic] { @destinations.map(it => it.traffic) }
