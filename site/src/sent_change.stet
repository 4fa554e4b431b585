// What Undo and Redo say when they change sent minutes or their cost.
import ./rules/batches { Batches, minutes_by_price }
import ./rules/month { Month }
import ./rules/units { Name, Prefix }

// The only ways in which sent minutes or their cost can change.
pub type Cause = destination_form | report | correction_box | new_month

pub table Direction | command: Str {
  back              | "Undo"
  forward           | "Redo"
}

// Finishes a sentence about a step between two months. Except for a report, it's none if the sent
// minutes and their prices stay as they were. A name is the one that the page shows afterward.
pub fn Cause.describe(self, from: Month, to: Month, direction: Direction) -> Text? {
  match self {
    :destination_form => {
      at = try changed_destination(from, to)
      destination = to.destinations.get(at) else from.destinations[at]
      "changed the minutes already sent to {destination.traffic.name}"
    }
    :report => match direction {
      :back => "took back a traffic report"
      :forward => "loaded a traffic report again"
    }
    :correction_box => {
      at = try repriced_supplier(from, to)
      "changed the price of the minutes already sent with {to.suppliers[at].name}"
    }
    :new_month => changed_destination(from, to).map(_ => "replaced the whole month")
  }
}

fn changed_destination(from: Month, to: Month) -> Size? {
  for at in 0..max(from.destinations.size, to.destinations.size) {
    if sent_to(from, at) != sent_to(to, at) { return at }
  }

  none
}

// There's an entry for each supplier that has sent minutes there, if the month has such a place.
fn sent_to(month: Month, at: Size) -> List<(Prefix, Name, Batches)> {
  destination = month.destinations.get(at) else return []
  var found = List<(Prefix, Name, Batches)>()
  for carrier, batches in destination.kept {
    if not batches.is_empty() {
      found.push((destination.traffic.code, month.suppliers[carrier].name, batches))
    }
  }

  found
}

fn repriced_supplier(from: Month, to: Month) -> Size? {
  for at, destination in from.destinations {
    for carrier, batches in destination.kept {
      if minutes_by_price(to.destinations[at].kept[carrier]) != minutes_by_price(batches) {
        return carrier
      }
    }
  }

  none
}
