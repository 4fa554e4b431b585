// The question that a destination's form asks before it takes back minutes that were sent.
import ../rules/month { Month, Traffic }
import ../rules/outlook { Outlook }
import ../rules/sent { has_correction }
import ../words { money }

// The destination whose sent minutes an edit would lower, or put under another prefix.
pub fn find_correction(before: Month, after: Month) -> Size? {
  require after.suppliers.size == before.suppliers.size
  require after.destinations.size >= before.destinations.size
  claim (result is not none) == has_correction(before, after)

  for at, it in before.destinations {
    if is_correction(it.traffic, after.destinations[at].traffic) { return at }
  }

  none
}

fn is_correction(was: Traffic, now: Traffic) -> Bool {
  for at, minutes in was.sent {
    if now.sent[at] < minutes or (minutes > 0 and now.code != was.code) { return true }
  }

  false
}

// Gives each figure that would change, since they all count toward the new total.
pub fn describe_correction(before: Month, after: Month, at: Size) -> Text {
  (was, now) = (before.destinations[at].traffic, after.destinations[at].traffic)
  var sentences = List<Text>()
  if now.code != was.code {
    sentences.push(
      "The prefix would go from +{was.code} to +{now.code}, and all of its sent minutes would be priced afresh."
    )
  }

  for carrier, supplier in before.suppliers {
    (from, to) = (was.sent[carrier], now.sent[carrier])
    if from != to {
      sentences.push(would_go("The minutes sent with {supplier.name}", from, to))
    }
  }

  if now.forecast != was.forecast {
    sentences.push(would_go("The minutes still to come", was.forecast, now.forecast))
  }

  (total, new_total) = (Outlook.of(before).total(), Outlook.of(after).total())
  sentences.push("The month's total is {money(total)}, and would be {money(new_total)}.")
  sentences.join(" ")
}

fn would_go(subject: Str, from: Int, to: Int) -> Text {
  "{subject} would go from {from.with_commas()} to {to.with_commas()}."
}
