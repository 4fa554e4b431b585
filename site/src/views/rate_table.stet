// Every supplier's rates in one table, and a way to see which of them prices a number.
import fields
import extra/data_table
import ../desk
import ../forms/typed { read_prefix }
import ../rules/supplier { Supplier }
import ../rules/units { FineUsd, Prefix }
import ../words { price }

pub data RateRow { prefix: Text, supplier: Text, hue: u8, price: FineUsd, quality: Int }
pub RateRow is fields.Fields

pub view RateTable() {
  var number = ""

  live suppliers = desk.month.suppliers
  live rows = if @number.is_blank() {
    all_rates(@suppliers)
  } else {
    rates_for(@suppliers, @number)
  }

  live columns = [
    data_table.column("prefix", "Prefix"),
    data_table.column("supplier", "Supplier"),
    data_table.column("price", "Price a minute"),
    data_table.column("quality", "Quality"),
  ]
  live table = data_table.table(@rows, row => "{row.prefix} {row.supplier}", @columns)

  <section class="panel stack">
    <header class="screen-head">
      <hgroup>
        <h2>"Rates"</h2>
        <p>"A call is priced by the longest prefix that matches in its supplier's list."</p>
      </hgroup>
      <input
        type="search"
        inputmode="tel"
        aria-label="Price a number"
        placeholder="Price a number"
        value={edit @number}
      />
    </header>
    <data_table.Table table={@table} label="Rates" cards={false} empty={why_empty(@number)}>
      view cell(row, field) {
        match field {
          "prefix" => "+{row.prefix}"
          "supplier" => <span class="named tint-{row.hue}">{row.supplier}</span>
          "price" => "{price(row.price)}"
          else => "{row.quality}"
        }
      }
    </data_table.Table>
    <data_table.Footer table={@table}/>
  </section>
}

fn all_rates(suppliers: [Supplier]) -> List<RateRow> {
  var rows = List<RateRow>()
  for supplier in suppliers {
    for prefix, _ in supplier.rates { rows.push(row_for(supplier, prefix) else continue) }
  }

  rows.sort_by(row => row.prefix[..])
  rows
}

// The one line of each list that prices this number, from the cheapest up.
fn rates_for(suppliers: [Supplier], typed: Str) -> List<RateRow> {
  number = read_prefix(typed) else return []
  suppliers.filter_map(supplier => row_for(supplier, number)).sorted_by(row => row.price.units)
}

fn row_for(supplier: Supplier, number: Prefix) -> RateRow? {
  route = try supplier.route_to(number)
  RateRow {
    prefix: route.prefix,
    supplier: supplier.name,
    hue: supplier.hue,
    price: route.price,
    quality: route.quality,
  }
}

fn why_empty(typed: Str) -> Text {
  if typed.is_blank() { return "There are no rates yet." }
  number = read_prefix(typed) else return "Enter up to 15 digits, starting with the country's code."
  "No supplier has a rate for +{number}."
}
