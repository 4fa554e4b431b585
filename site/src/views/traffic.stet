// The screen for entering each destination's minutes sent and its forecast.
import fields
import icons { Icon }
import extra/data_table
import widgets/toasts
import ../desk
import ../forms/traffic_form { TrafficForm }
import ../rules/outlook { Lane }
import ./report_dialog { ReportDialog }
import ./traffic_dialog { TrafficDialog }

// `at` is the destination's position in the month.
pub data TrafficRow { at: Int, name: Text, code: Text, forecast: Int }
pub TrafficRow is fields.Fields

pub view TrafficScreen() {
  var opened: TrafficForm? = none
  var is_loading_report = false

  live lanes = desk.settled.lanes
  live rows = List.filled_by(@lanes.size, at => {
    traffic = @lanes[at].traffic
    TrafficRow { at, name: traffic.name, code: traffic.code, forecast: traffic.forecast }
  })

  live columns = columns_for(desk.settled.accounts.map(it => Text(it.name)))
  live table = data_table.table(@rows, row => row.code, @columns)

  <section class="panel stack">
    <header class="screen-head">
      <hgroup>
        <h2>"Traffic"</h2>
        <p>"The minutes sent so far, and the forecast for the rest of the month."</p>
      </hgroup>
      <data_table.Search table={@table} label="Search destinations"/>
      <button disabled={desk.month.suppliers.is_empty()} on.click={@is_loading_report = true}>
        <Icon name={icons.file_up}/>"Load a report"
      </button>
      <button
        class="primary"
        disabled={desk.month.suppliers.is_empty()}
        on.click={@opened = TrafficForm.blank(desk.month)}
      >
        <Icon name={icons.plus}/>"Add destination"
      </button>
    </header>
    <data_table.Table
      table={@table}
      label="Traffic"
      empty={
        if desk.month.suppliers.is_empty() {
          "Add a supplier first, under Suppliers."
        } else {
          "There are no destinations yet."
        }
      }
    >
      view cell(row, field) {
        lane = @lanes.get(row.at) else return
        <Cell
          lane={lane}
          field={field}
          on.edit={@opened = TrafficForm.of(desk.month, lane.traffic)}
          on.remove={remove(lane)}
        />
      }
    </data_table.Table>
    <data_table.Footer table={@table}/>
  </section>
  if @opened is some(form) { <TrafficDialog start={form} on.close={@opened = none}/> }
  if @is_loading_report { <ReportDialog on.close={@is_loading_report = false}/> }
}

// A supplier's column is named by its position.
fn columns_for(suppliers: [Text]) -> List<data_table.Column> {
  var columns: List<data_table.Column> = [
    data_table.column("name", "Destination"), data_table.column("code", "Prefix"),
  ]
  for at, name in suppliers {
    columns.push(data_table.column("{at}", "Sent, {name}", numeric: true, has_data: false))
  }

  columns + [
    data_table.column("forecast", "Still to come"),
    data_table.actions_column("Actions", width: 96),
  ]
}

view Cell(lane: Lane, field: Str, on.edit, on.remove) {
  traffic = lane.traffic

  match field {
    "name" => <strong>{traffic.name}</strong>
    "code" => "+{traffic.code}"
    "forecast" => <strong>{traffic.forecast.with_commas()}</strong>
    "actions" => <div class="row-buttons">
      <button class="ghost icon small" aria-label="Edit {traffic.name}" on.click={on.edit()}>
        <Icon name={icons.pencil}/>
      </button>
      <button class="ghost icon small" aria-label="Remove {traffic.name}" on.click={on.remove()}>
        <Icon name={icons.trash_2}/>
      </button>
    </div>
    else => {
      supplier = field.to_int() else return
      if lane.routes.get(supplier) is some(route)
          and (route is not none or traffic.sent[supplier] > 0) {
        {traffic.sent[supplier].with_commas()}
      } else {
        <span class="muted">"no rate"</span>
      }
    }
  }
}

fn remove(lane: Lane) {
  at = desk.month.find_destination(lane.traffic.code) else return
  match desk.edit_keeping_sent(month => month.remove_destination(at)) {
    some(problem) => toasts.show("{lane.traffic.name} can't be removed. {problem}", kind: :warning)
    none => toasts.show("Removed {lane.traffic.name}.")
  }
}
