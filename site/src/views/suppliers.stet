// The screen for entering suppliers, with their deals and rate lists.
import icons { Icon }
import widgets/toasts
import ../desk
import ../forms/supplier_form { SupplierForm }
import ../rules/deal { Discount, Promise }
import ../rules/supplier { Supplier }
import ../words { minutes, money, price }
import ./bills { GoalIcon }
import ./supplier_dialog { SupplierDialog }

pub view SuppliersScreen() {
  var opened: SupplierForm? = none

  <section class="panel stack">
    <header class="screen-head">
      <hgroup>
        <h2>"Suppliers"</h2>
        <p>"Each one's rate list, and what was agreed about the month's volume."</p>
      </hgroup>
      <button class="primary" on.click={@opened = SupplierForm {}}>
        <Icon name={icons.plus}/>"Add supplier"
      </button>
    </header>
    if desk.month.suppliers.is_empty() { <p class="empty">"There are no suppliers yet."</p> }
    <ul tabindex="-1">
      for supplier in desk.month.suppliers key supplier.name {
        <SupplierCard supplier={supplier} on.edit={@opened = SupplierForm.of(supplier)}/>
      }
    </ul>
  </section>
  if @opened is some(form) { <SupplierDialog start={form} on.close={@opened = none}/> }
}

view SupplierCard(supplier: Supplier, on.edit) {
  <li class="supplier tint-{supplier.hue}">
    <header>
      <h3 class="named">{supplier.name}</h3>
      <button class="ghost icon small" aria-label="Edit {supplier.name}" on.click={on.edit()}>
        <Icon name={icons.pencil}/>
      </button>
      <button
        class="ghost icon small"
        aria-label="Remove {supplier.name}"
        on.click={remove(supplier.name)}
      >
        <Icon name={icons.trash_2}/>
      </button>
    </header>
    <p class="muted">
      "{supplier.rates.size.with_noun("rate", "rates")}, usually of quality {supplier.quality}"
    </p>
    if supplier.deal.promise is some(promise) {
      <p><GoalIcon goal={:promise}/>{describe_promise(promise)}</p>
    }
    if supplier.deal.discount is some(discount) {
      <p><GoalIcon goal={:discount}/>{describe_discount(discount)}</p>
    }
    if supplier.deal.thresholds().is_empty() { <p>"No promise or discount."</p> }
  </li>
}

fn describe_promise(promise: Promise) -> Text {
  var costs = List<Text>()
  if promise.fee > 0 { costs.push(money(promise.fee)) }
  if promise.per_minute > 0 {
    costs.push("{price(promise.per_minute)} for each minute short")
  }

  penalty = if costs.is_empty() { "nothing" } else { costs.join(", plus ") }
  "Promised {minutes(promise.minutes)}. Missing that costs {penalty}."
}

fn describe_discount(discount: Discount) -> Text {
  percent = "{discount.percent}"
  "{percent.strip_suffix(".0") else percent}% off all calls, once the month reaches {minutes(discount.minutes)}."
}

fn remove(name: Str) {
  at = desk.month.find_supplier(name) else return
  match desk.edit_keeping_sent(month => month.remove_supplier(at)) {
    some(problem) => toasts.show("{name} can't be removed. {problem}", kind: :warning)
    none => toasts.show("Removed {name}.")
  }
}
