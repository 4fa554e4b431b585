// A destination's figures while they're being typed.
import ../rules/month { Month, Traffic }
import ../rules/sent { has_correction, only_adds_sent }
import ../rules/split { Split }
import ./typed { Problem, minutes_in, name_in, prefix_in }

pub data SentField { supplier: Text, minutes: Text }

// `editing` has the destination's figures as the form found them, or none for a new one.
pub data TrafficForm {
  editing: Traffic? = none,
  name: Text = "",
  code: Text = "",
  forecast: Text = "",
  sent: List<SentField>,
}

pub fn TrafficForm.blank(month: Month) -> TrafficForm {
  TrafficForm { sent: month.suppliers.map(it => SentField { supplier: it.name, minutes: "" }) }
}

pub fn TrafficForm.of(month: Month, traffic: Traffic) -> TrafficForm {
  TrafficForm {
    editing: traffic,
    name: traffic.name,
    code: traffic.code,
    forecast: traffic.forecast.with_commas(),
    sent: List.filled_by(traffic.sent.size, at => SentField {
      supplier: month.suppliers[at].name,
      minutes: if traffic.sent[at] == 0 { "" } else { traffic.sent[at].with_commas() },
    }),
  }
}

pub fn TrafficForm.save(self, edit month: Month) {
  claim if succeeds { month.destinations.any(it => it.traffic == @read()) }

  // Sent minutes go to the supplier that they were typed under, and aren't left behind as well.
  claim if succeeds {
    @sent.map(it => it.supplier) == month.suppliers.map(it => Text(it.name))
      and month.destinations.size
        == old month.destinations.size + if @editing is none { 1 } else { 0 }
  }

  // The form replaces only the figures that it showed, and never any that were entered since.
  claim identical(month.suppliers, old month.suppliers)
  claim every at, it in old month.destinations {
    @editing == it.traffic or month.destinations.get(at) == it
  }

  // Unless it lowers a sent figure or changes its prefix, each sent minute stays as it was.
  claim if succeeds {
    has_correction(old month, month) or only_adds_sent(old month, month)
  }

  if @sent.map(it => it.supplier) != month.suppliers.map(it => Text(it.name)) {
    fail Problem {
      message: "The suppliers were changed in another tab. Close this and start again.",
    }
  }

  traffic = @read()
  shown = @editing else return month.add_destination(traffic)
  at = month.find_destination(shown.code)
    else fail Problem { message: "This destination was removed in another tab." }
  if month.destinations[at].traffic != shown {
    fail Problem {
      message: "This destination was changed in another tab. Close this and start again.",
    }
  }

  month.update_destination(at, traffic)
}

fn TrafficForm.read(self) -> Traffic {
  name = name_in(@name)
  code = prefix_in(@code)
  forecast = minutes_in(@forecast, "The minutes still to come")
  sent: Split = @sent.map(it => if it.minutes.is_blank() {
    0
  } else {
    minutes_in(it.minutes, "The minutes sent with {it.supplier}")
  })

  Traffic { name, code, sent, forecast }
}
