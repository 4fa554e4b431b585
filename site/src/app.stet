// A page for steering the rest of a month's international calls among suppliers.
import icons { Icon }
import widgets/shortcuts
import widgets/toasts
import widgets/tooltips
import ./views/bills { Bills }
import ./views/destinations { Destinations }
import ./views/suggestions { Suggestions }
import ./views/toolbar { Toolbar }
import ./views/trade_off { TradeOff }

view Page() {
  var listener = shortcuts.Listener()

  <div
    on.keydown={
      if @listener.press(event, toolbar.commands) is some(command) { toolbar.run(command) }
    }
  >
    <header class="top-bar">
      <h1><Icon name={icons.phone_outgoing}/>"Call Minutes " <span>"and Commitments"</span></h1>
      <Toolbar/>
    </header>
    <main class="workspace">
      <Bills/>
      <div>
        <div class="guidance"><Suggestions/><TradeOff/></div>
        <Destinations/>
      </div>
    </main>
    <toasts.ToastList/>
    <tooltips.Tooltips/>
  </div>
}
