import ../rules/fixtures { Sketch }

test "saving a supplier's form untouched changes nothing" (sketch: Sketch) {
  var month = sketch.month()
  for supplier in copy month.suppliers { SupplierForm.of(supplier).save(edit month) }

  expect month == sketch.month()
}

test "half of a promise or a discount is refused" {
  blank = SupplierForm { name: "Ash" }
  form = each(
    SupplierForm { ..blank, promised: "100" },
    SupplierForm { ..blank, fee: "5" },
    SupplierForm { ..blank, discount_at: "100" },
    SupplierForm { ..blank, percent: "5" },
  )
  expect form.read(0) fails Problem { .. }
}

test "a new supplier gets a color that's free" {
  var month = Month()
  for name in ["Ash", "Birch", "Cedar"] { SupplierForm { name }.save(edit month) }

  month.remove_supplier(1)
  SupplierForm { name: "Damson" }.save(edit month)
  expect month.suppliers.map(it => it.hue) == [0, 2, 1]
}
