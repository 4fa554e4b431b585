// The form for a destination's minutes sent and its forecast.
import widgets/dialog
import ../desk
import ../forms/correction { describe_correction, find_correction }
import ../forms/traffic_form { TrafficForm }
import ../forms/typed { read_prefix }
import ../rules/batches { minutes_by_price }
import ../rules/supplier { Supplier }
import ../words { minutes, price }
import ./form_dialog { FormDialog }

pub view TrafficDialog(start: TrafficForm, on.close) {
  var entry = start
  var problem: Text? = none

  action save() {
    skip if running

    before = copy desk.month
    var after = copy before
    @problem = desk.why_refused(() => @entry.save(edit after))
    if @problem is not none { return }
    var is_agreed = false
    if find_correction(before, after) is some(at) {
      is_agreed = await dialog.confirm(
        "Change the minutes already sent to {start.name}?",
        detail: describe_correction(before, after, at),
        accept: "Save the change",
        decline: "Keep editing",
        is_destructive: true,
      )
      if not is_agreed { return }
    }

    @problem = desk.enter_traffic(before, after, is_agreed)
    if @problem is none { await on.close() }
  }

  <FormDialog
    title={if start.editing is none { "Add a destination" } else { "Edit {start.name}" }}
    is_changed={@entry != start}
    problem={@problem}
    on.save={save()}
    on.close={on.close()}
  >
    <div class="fields">
      <label>"Name" <input autofocus placeholder="Peru mobile" value={edit @entry.name}/></label>
      <label>
        "Dialing prefix" <input inputmode="tel" placeholder="519" value={edit @entry.code}/>
      </label>
      <label>
        "Minutes still to come" <input inputmode="numeric" value={edit @entry.forecast}/>
      </label>
    </div>
    <fieldset>
      <legend>"Minutes sent so far"</legend>
      <div class="fields">
        for at, field in @entry.sent key at {
          <label>
            {field.supplier}
            <input
              inputmode="numeric"
              aria-label="Sent with {field.supplier}"
              placeholder="0"
              value={edit @entry.sent[at].minutes}
            />
            if desk.month.suppliers.get(at) is some(supplier) {
              <small class="match muted">{match_for(supplier, @entry.code)}</small>
            }
            if start.editing is some(shown) {
              <KeptPrices code={shown.code} supplier={field.supplier}/>
            }
          </label>
        }
      </div>
    </fieldset>
  </FormDialog>
}

// These are as they were saved, whatever has been typed since.
view KeptPrices(code: Str, supplier: Str) {
  destination = desk.month.find_destination(code) else return
  carrier = desk.month.find_supplier(supplier) else return

  for paid, count in minutes_by_price(desk.month.destinations[destination].kept[carrier]) {
    <small class="kept">"{minutes(count)} at {price(paid)}"</small>
  }
}

fn match_for(supplier: Supplier, typed_code: Str) -> Text {
  code = read_prefix(typed_code) else return "Enter a prefix to see its rate"
  route = supplier.route_to(code) else return "No rate"
  "{price(route.price)} by +{route.prefix}"
}
