// A page for steering the rest of a month's international calls among suppliers.
import icons { Icon }
import widgets/dialog
import widgets/shortcuts
import widgets/tabs
import widgets/toasts
import widgets/tooltips
import ./views/bills { Bills }
import ./views/destinations { Destinations }
import ./views/rate_table { RateTable }
import ./views/suggestions { Suggestions }
import ./views/suppliers { SuppliersScreen }
import ./views/toolbar { Toolbar }
import ./views/trade_off { TradeOff }
import ./views/traffic { TrafficScreen }

table Screen | label: Str {
  plan       | "Plan"
  traffic    | "Traffic"
  suppliers  | "Suppliers"
}

var screen = Screen.plan

view Page() {
  var listener = shortcuts.Listener()

  <div
    on.keydown={
      if @listener.press(event, toolbar.commands) is some(command) { toolbar.run(command) }
    }
  >
    <header class="top-bar">
      <h1><Icon name={icons.phone_outgoing}/>"Call Minutes " <span>"and Commitments"</span></h1>
      <tabs.Tabs
        id="screens"
        aria-label="Screens"
        items={Screen.all}
        selected={@screen}
        on.select={@screen = value}
      >
        view label(screen) { {screen.label} }
      </tabs.Tabs>
      <Toolbar/>
    </header>
    <main class="workspace">
      <Bills/>
      <tabs.Panel id="screens" class="screen">
        match @screen {
          :plan => <PlanScreen/>
          :traffic => <TrafficScreen/>
          :suppliers => <div class="stack"><SuppliersScreen/><RateTable/></div>
        }
      </tabs.Panel>
    </main>
    <dialog.ConfirmDialog/>
    <toasts.ToastList/>
    <tooltips.Tooltips/>
  </div>
}

view PlanScreen() {
  <div class="guidance"><Suggestions/><TradeOff/></div>
  <Destinations/>
}
