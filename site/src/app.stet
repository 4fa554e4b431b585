// A page for steering the rest of a month's international calls among suppliers.
import icons { Icon }
import ./views/bills { Bills }

view Page() {
  <header class="top-bar">
    <h1><Icon name={icons.phone_outgoing}/>"Call Minutes " <span>"and Commitments"</span></h1>
  </header>
  <main class="workspace">
    <Bills/>
  </main>
}
