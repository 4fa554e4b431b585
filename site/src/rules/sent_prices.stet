// The prices that a destination's sent minutes keep, as its figures change.
import ./batches { Batches, each_minute, is_resized, minutes_of, resized }
import ./month { Refusal, Traffic }
import ./supplier { Supplier, is_rated }
import ./units { Minutes }

// These prices are for just the minutes that were sent.
pub spec fn is_each_priced(kept: [Batches], sent: [Minutes]) -> Bool {
  kept.size == sent.size and every at, minutes in sent { each_minute(kept[at]).size == minutes }
}

pub fn prices_each(kept: [Batches], sent: [Minutes]) -> Bool {
  claim result == is_each_priced(kept, sent)

  if kept.size != sent.size { return false }
  for at, minutes in sent {
    if minutes_of(kept[at]) != minutes { return false }
  }

  true
}

// Brings the prices that were kept `earlier` to a destination's new figures.
pub fn priced(suppliers: [Supplier], traffic: Traffic, earlier: [Batches]) -> List<Batches> {
  require traffic.sent.size == suppliers.size and earlier.size == suppliers.size
  claim succeeds == every at, it in suppliers {
    traffic.sent[at] <= each_minute(earlier[at]).size or it.has_rate_for(traffic.code)
  }

  claim if succeeds { is_priced_after(earlier, suppliers, traffic, result) }
  claim if succeeds and is_each_priced(earlier, traffic.sent) { result == earlier }

  var kept = List<Batches>()
  for at, it in suppliers {
    kept.push(
      resized(earlier[at], traffic.sent[at], it.route_to(traffic.code)?.price)
        else fail Refusal.sent_without_rate(it.name, traffic.name)
    )
  }

  kept
}

pub fn priced_afresh(suppliers: [Supplier], traffic: Traffic) -> List<Batches> {
  require traffic.sent.size == suppliers.size
  claim succeeds == is_rated(suppliers, traffic.code, traffic.sent)
  claim if succeeds { is_priced_afresh(suppliers, traffic, result) }

  priced(suppliers, traffic, List.filled(suppliers.size, Batches()))
}

// The earliest minutes have the prices that they had, and any more have today's.
pub spec fn is_priced_after(
  earlier: [Batches],
  suppliers: [Supplier],
  traffic: Traffic,
  kept: [Batches],
) -> Bool {
  earlier.size == suppliers.size
    and kept.size == suppliers.size
    and traffic.sent.size == suppliers.size
    and every at, it in suppliers {
      present = it.route_to(traffic.code)?.price
      is_resized(each_minute(earlier[at]), each_minute(kept[at]), traffic.sent[at], present)
    }
}

// Every sent minute has today's price.
pub spec fn is_priced_afresh(suppliers: [Supplier], traffic: Traffic, kept: [Batches]) -> Bool {
  kept.size == suppliers.size
    and traffic.sent.size == suppliers.size
    and every at, it in suppliers {
      is_resized([], each_minute(kept[at]), traffic.sent[at], it.route_to(traffic.code)?.price)
    }
}

// Each sent minute that isn't among the figures from before has a rate. Under a new prefix, that's
// all of them.
pub spec fn can_be_priced(suppliers: [Supplier], before: Traffic, after: Traffic) -> Bool {
  every at, it in suppliers {
    it.has_rate_for(after.code)
      or after.sent[at] <= if after.code == before.code { before.sent[at] } else { 0 }
  }
}
