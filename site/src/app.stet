// Hubs and Handshakes: the page as a whole.
import widgets/toasts
import widgets/tooltips
import ./page/map { Chart }
import ./page/panel { Panel }

view Page() {
  <main class="dark">
    <Chart/>
    <Panel/>
    <toasts.ToastList/>
    <tooltips.Tooltips/>
  </main>
}
