// A page for steering the rest of a month's international calls among suppliers.
import icons { Icon }
import widgets/toasts
import widgets/tooltips
import ./views/bills { Bills }
import ./views/destinations { Destinations }
import ./views/suggestions { Suggestions }
import ./views/trade_off { TradeOff }

view Page() {
  <header class="top-bar">
    <h1><Icon name={icons.phone_outgoing}/>"Call Minutes " <span>"and Commitments"</span></h1>
  </header>
  <main class="workspace">
    <Bills/>
    <div>
      <div class="guidance"><Suggestions/><TradeOff/></div>
      <Destinations/>
    </div>
  </main>
  <toasts.ToastList/>
  <tooltips.Tooltips/>
}
