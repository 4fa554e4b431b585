// What it means for a change to leave the sent minutes alone, for the claims of the month, the desk
// and the page.
import ./batches { Batches, each_minute, has_same_prices }
import ./dial_codes { Falls, staying }
import ./month { Month, Traffic }
import ./split { Split }
import ./supplier { Supplier }
import ./units { Prefix }

// Only the plan differs. The suppliers, prefixes, forecasts, sent minutes and their prices are
// the same.
pub spec fn only_steers(before: Month, after: Month) -> Bool {
  after.suppliers == before.suppliers
    and after.fractions == before.fractions
    and after.destinations.size == before.destinations.size
    and every at, it in before.destinations {
      after.destinations[at].traffic == it.traffic and after.destinations[at].kept == it.kept
    }
}

// Every minute that's been sent is where it was, at the price that it had, and there are no others.
// A supplier or a destination may have come or gone, but only one that has none.
pub spec fn keeps_sent(before: Month, after: Month) -> Bool {
  opaque
  (was, now) = (sent_in(before), sent_in(after))
  (now == was and edits_one_at_most(before.suppliers, after.suppliers))
    or (before.suppliers.is_prefix_of(after.suppliers)
      and now == was.map(((code, sent, kept)) => (code, sent + [0], kept + [Batches()])))
    or (after.suppliers == before.suppliers and any at in 0..was.size {
      was[at].1.all(minutes => minutes == 0) and now == was.without(at)
    })
    or any at in 0..before.suppliers.size { drops_idle_supplier(before, after, at) }
}

// Every minute that had been sent is where it was, at the price that it had, but there may be more.
pub spec fn only_adds_sent(before: Month, after: Month) -> Bool {
  after.suppliers == before.suppliers and every at, it in before.destinations {
    after.destinations.get(at) is some(now) and every supplier, minutes in it.traffic.sent {
      minutes == 0
        or (now.traffic.code == it.traffic.code
          and each_minute(it.kept[supplier]).is_prefix_of(each_minute(now.kept[supplier])))
    }
  }
}

// Each minute that's been sent both before and after has the price that it had. Those in `falls`
// are gone.
pub spec fn reprices_nothing(before: Month, after: Month, falls: Falls) -> Bool {
  after.suppliers == before.suppliers and every at, it in before.destinations {
    after.destinations.get(at) is some(now)
      and now.traffic.code == it.traffic.code
      and every supplier, batches in staying(it.kept, it.traffic.code, falls) {
        (was, is_now) = (each_minute(batches), each_minute(now.kept[supplier]))
        every minute in 0..min(was.size, is_now.size) { is_now[minute] == was[minute] }
      }
  }
}

// Some sent figure is lower, or is under another prefix.
pub spec fn has_correction(before: Month, after: Month) -> Bool {
  any at, it in before.destinations {
    after.destinations.get(at) is some(now) and corrects(it.traffic, now.traffic)
  }
}

spec fn corrects(was: Traffic, now: Traffic) -> Bool {
  any at, minutes in was.sent {
    (now.sent.get(at) is some(left) and left < minutes) or (minutes > 0 and now.code != was.code)
  }
}

// No sent minute has moved, and only this supplier's may have another price.
pub spec fn only_reprices(before: Month, after: Month, supplier: Size) -> Bool {
  after.destinations.size == before.destinations.size and every at, it in before.destinations {
    now = after.destinations[at]
    now.traffic == it.traffic
      and every other, batches in it.kept { other == supplier or now.kept.get(other) == batches }
  }
}

// Only the dial codes of sent minutes differ.
pub spec fn only_notes_dial_codes(before: Month, after: Month) -> Bool {
  identical(after.suppliers, before.suppliers)
    and after.destinations.size == before.destinations.size
    and every at, it in before.destinations {
      now = after.destinations[at]
      now.traffic == it.traffic
        and now.planned == it.planned
        and now.kept.size == it.kept.size
        and every supplier, batches in it.kept { has_same_prices(batches, now.kept[supplier]) }
    }
}

// Sent minutes go by a supplier's position, so swapping two suppliers would move them too.
spec fn edits_one_at_most(before: [Supplier], after: [Supplier]) -> Bool {
  after == before
    or (after.size == before.size
      and any at, edited in after { after == before.with_item_at(at, edited) })
}

spec fn sent_in(month: Month) -> [(Prefix, Split, List<Batches>)] {
  month.destinations.map(it => (it.traffic.code, it.traffic.sent, it.kept))
}

pub spec fn drops_idle_supplier(before: Month, after: Month, at: Size) -> Bool {
  require at < before.suppliers.size

  after.suppliers == before.suppliers.without(at)
    and after.destinations.size == before.destinations.size
    and every place, it in before.destinations {
      now = after.destinations[place].traffic
      it.traffic.sent[at] == 0
        and now.code == it.traffic.code
        and now.sent == it.traffic.sent.without(at)
        and after.destinations[place].kept == it.kept.without(at)
    }
}
