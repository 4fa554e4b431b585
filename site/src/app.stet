// A page for steering the rest of a month's international calls among suppliers.
import icons { Icon }
import widgets/toasts
import widgets/tooltips
import ./views/bills { Bills }
import ./views/destinations { Destinations }
import ./views/suggestions { Suggestions }

view Page() {
  <header class="top-bar">
    <h1><Icon name={icons.phone_outgoing}/>"Call Minutes " <span>"and Commitments"</span></h1>
  </header>
  <main class="workspace">
    <Bills/>
    <div>
      <Suggestions/>
      <Destinations/>
    </div>
  </main>
  <toasts.ToastList/>
  <tooltips.Tooltips/>
}
