// Hubs and Handshakes: the page as a whole.
import widgets/tooltips
import ./page/map { Chart }
import ./page/panel { Panel }

view Page() {
  <main class="dark">
    <Chart/>
    <Panel/>
    <tooltips.Tooltips/>
  </main>
}
