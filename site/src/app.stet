// A page for steering the rest of a month's international calls among suppliers.
import icons { Icon }
import widgets/dialog
import widgets/floating
import widgets/shortcuts
import widgets/tabs
import widgets/toasts
import widgets/tooltips
import ./desk
import ./rules/sent { keeps_sent }
import ./screen { Screen }
import ./views/bills { Bills }
import ./views/month_menu
import ./views/plan { PlanScreen }
import ./views/rate_table { RateTable }
import ./views/report_dialog
import ./views/supplier_dialog
import ./views/suppliers { SuppliersScreen }
import ./views/toolbar { Toolbar }
import ./views/traffic { TrafficScreen }
import ./views/traffic_dialog

// Minutes already sent keep their place and their price, whichever control is used.
claim before desk.save_keeping_sent(before, after) { keeps_sent(before, after) }

// Every save goes through the function that looks for another tab's work first.
claim never uses Storage.set except [desk.write]

// The only ways around `save_keeping_sent` are a destination's form, a report, the correction box,
// a whole other month, Undo and Redo.
claim never uses desk.write except [desk.save, desk.go_to, desk.save_report]
claim never uses desk.go_to except [desk.undo_change, desk.redo_change]
claim never uses desk.save except [desk.save_keeping_sent, desk.save_changing_sent]

claim never uses desk.save_changing_sent except [
  desk.enter_traffic,
  desk.save_report,
  desk.correct_prices,
  month_menu.replace_month,
  month_menu.start_next_month,
  month_menu.OpenBackup,
]

claim never uses desk.enter_traffic except [traffic_dialog.TrafficDialog]
claim never uses desk.save_report except [desk.load_report]
claim never uses desk.load_report except [report_dialog.ReportDialog]
claim never uses desk.correct_prices except [supplier_dialog.SupplierDialog]
claim never uses desk.undo_change except [toolbar.run]
claim never uses desk.redo_change except [toolbar.run]

// Outside the screens for suppliers and traffic, `save_keeping_sent` only changes the plan.
claim never uses desk.save_keeping_sent except [desk.save_plan, SuppliersScreen, TrafficScreen]

view Page() {
  var listener = shortcuts.Listener()

  <div
    on.keydown={
      if @listener.press(event, toolbar.commands) is some(command) { toolbar.run(command) }
    }
  >
    <header class="top-bar">
      <h1><Icon name={icons.phone_outgoing}/>"Call Minutes " <span>"and Commitments"</span></h1>
      <tabs.Tabs
        id="screens"
        aria-label="Screens"
        items={Screen.all}
        selected={screen.current}
        on.select={screen.show(value)}
      >
        view label(choice) { {choice.label} }
      </tabs.Tabs>
      <Toolbar/>
    </header>
    <main class="workspace">
      if desk.is_unreadable {
        <p class="alert warning" role="alert">
          "The month that was saved in this browser couldn't be read, so this is the example."
        </p>
      }
      <Bills/>
      <tabs.Panel id="screens" class="screen">
        match screen.current {
          :plan => <PlanScreen/>
          :traffic => <TrafficScreen/>
          :suppliers => <div class="stack"><SuppliersScreen/><RateTable/></div>
        }
      </tabs.Panel>
    </main>
    <dialog.ConfirmDialog/>
    <toasts.ToastList/>
    <tooltips.Tooltips placement={floating.Placement { side: :top, align: :center }}/>
  </div>
}
