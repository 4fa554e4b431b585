// A supplier's deal and rates while they're being typed.
import ../rules/deal { Deal, Discount, Promise }
import ../rules/month { Month }
import ../rules/sent { keeps_sent, only_reprices }
import ../rules/supplier { Supplier }
import ../words { price_digits }
import ./rate_sheet { read_rates, write_rates }
import ./typed { Problem, fee_in, minutes_in, name_in, percent_in, price_in, quality_in }

// The style sheet has this many tints.
const hue_count: u8 = 8

// `editing` is the supplier as the form found it, or none for a new one. A promise or a
// discount whose fields are all blank isn't part of the deal. With `corrects_sent`, the list also
// prices the minutes that the supplier has already sent.
pub data SupplierForm {
  editing: Supplier? = none,
  name: Text = "",
  quality: Text = "80",
  promised: Text = "",
  fee: Text = "",
  per_minute: Text = "",
  discount_at: Text = "",
  percent: Text = "",
  rates: Text = "",
  corrects_sent: Bool = false,
}

pub fn SupplierForm.of(supplier: Supplier) -> SupplierForm {
  Deal { promise, discount } = supplier.deal
  SupplierForm {
    editing: supplier,
    name: supplier.name,
    quality: "{supplier.quality}",
    promised: promise.map(it => it.minutes.with_commas()) else "",
    fee: promise.map(it => "{it.fee}") else "",
    per_minute: promise.map(it => price_digits(it.per_minute)) else "",
    discount_at: discount.map(it => it.minutes.with_commas()) else "",
    percent: discount.map(it => "{it.percent}") else "",
    rates: write_rates(supplier.rates),
  }
}

pub fn SupplierForm.save(self, edit month: Month) {
  claim if succeeds { month.suppliers.any(it => it == @read(it.hue)) }

  // An edit never leaves the old supplier behind, with its promise billed a second time.
  claim if succeeds {
    month.suppliers.size == old month.suppliers.size + if @editing is none { 1 } else { 0 }
  }

  // The form replaces only the supplier that it showed, and never rates that were entered since.
  claim every at, it in old month.suppliers { @editing == it or month.suppliers.get(at) == it }

  // Only the box reprices sent minutes, and then just this supplier's, by the list being saved.
  claim if not @corrects_sent { keeps_sent(old month, month) }
  claim every at, it in old month.suppliers {
    if succeeds and @corrects_sent and @editing == it {
      only_reprices(old month, month, at) and month.is_priced_by_list(at)
    }
  }

  shown = @editing else return month.add_supplier(@read(least_used_hue(month.suppliers)))
  at = month.find_supplier(shown.name)
    else fail Problem { message: "This supplier was renamed or removed in another tab." }
  if month.suppliers[at] != shown {
    fail Problem {
      message: "This supplier was changed in another tab. Close this and start again.",
    }
  }

  month.update_supplier(at, @read(shown.hue))
  if @corrects_sent { month.correct_prices(at) }
}

fn least_used_hue(suppliers: [Supplier]) -> u8 {
  hues = List.filled_by(hue_count, at => u8(at))
  hues.min_by(hue => suppliers.count(it => it.hue == hue)) else panic("there are hues")
}

fn SupplierForm.read(self, hue: u8) -> Supplier {
  Supplier {
    name: name_in(@name),
    hue,
    quality: quality_in(@quality),
    deal: Deal { promise: @read_promise(), discount: @read_discount() },
    rates: read_rates(@rates),
  }
}

fn SupplierForm.read_promise(self) -> Promise? {
  has_penalty = not (@fee.is_blank() and @per_minute.is_blank())
  if @promised.is_blank() and not has_penalty { return none }
  minutes = minutes_in(@promised, "The minutes promised")
  if not has_penalty {
    fail Problem {
      message: "Give the promise a flat fee, a penalty for each minute short, or both.",
    }
  }

  Promise {
    minutes,
    fee: if @fee.is_blank() { 0 } else { fee_in(@fee) },
    per_minute: if @per_minute.is_blank() {
      0
    } else {
      price_in(@per_minute, "The penalty for each minute")
    },
  }
}

fn SupplierForm.read_discount(self) -> Discount? {
  if @discount_at.is_blank() and @percent.is_blank() { return none }
  Discount {
    minutes: minutes_in(@discount_at, "The minutes that earn the discount"),
    percent: percent_in(@percent),
  }
}
