// The form for a supplier's deal and rate list.
import ../desk
import ../forms/supplier_form { SupplierForm }
import ./form_dialog { FormDialog }
import ./sheet_field { SheetField }

pub view SupplierDialog(start: SupplierForm, on.close) {
  var entry = start
  var problem: Text? = none
  live has_sent =
    desk.month.find_supplier(start.name) is some(at) and desk.settled.sent_with(at) > 0

  fn save() {
    entered = copy @entry
    @problem = if entered.corrects_sent {
      desk.correct_prices(entered)
    } else {
      desk.edit_keeping_sent(month => entered.save(edit month))
    }

    if @problem is none { on.close() }
  }

  <FormDialog
    title={if start.editing is none { "Add a supplier" } else { "Edit {start.name}" }}
    is_changed={@entry != start}
    problem={@problem}
    on.save={save()}
    on.close={on.close()}
  >
    <div class="fields">
      <label>"Name" <input autofocus value={edit @entry.name}/></label>
      <label>
        "Usual quality, 0 to 100" <input inputmode="numeric" value={edit @entry.quality}/>
      </label>
    </div>
    <DealFields entry={edit @entry}/>
    <SheetField
      legend="Rates"
      label="Rates"
      placeholder="44, 0.0040\n447, 0.0125, 85"
      file_button="Load a CSV file"
      contents="rates"
      height={9}
      text={edit @entry.rates}
      problem={edit @problem}
    >
      "One to a line: a prefix, dollars a minute, and its quality if that's not the usual. You can paste from a spreadsheet."
    </SheetField>
    if start.editing is not none {
      <p class="alert">
        "Minutes already sent keep their price. A new list prices only the minutes still to come, and those entered later, so enter the traffic to date first."
      </p>
    }
    if @has_sent {
      <label>
        <input type="checkbox" checked={edit @entry.corrects_sent}/>
        "Also correct the price of minutes already sent"
      </label>
    }
  </FormDialog>
}

view DealFields(edit entry: SupplierForm) {
  <fieldset>
    <legend>"Volume promise " <span class="muted">"(optional)"</span></legend>
    <div class="fields">
      <label>"Minutes promised" <input inputmode="numeric" value={edit @entry.promised}/></label>
      <label>"Flat fee if short, $" <input inputmode="decimal" value={edit @entry.fee}/></label>
      <label>
        "Each minute short, $" <input inputmode="decimal" value={edit @entry.per_minute}/>
      </label>
    </div>
  </fieldset>
  <fieldset>
    <legend>"Volume discount " <span class="muted">"(optional)"</span></legend>
    <div class="fields">
      <label>
        "Minutes that earn it" <input inputmode="numeric" value={edit @entry.discount_at}/>
      </label>
      <label>
        "Percent off all calls" <input inputmode="decimal" value={edit @entry.percent}/>
      </label>
    </div>
  </fieldset>
}
