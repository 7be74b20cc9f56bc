// Hubs and Handshakes: the page as a whole.
import widgets/toasts
import widgets/tooltips
import ./page/map { Chart }
import ./page/panel { Panel }
import ./page/result { Result }
import ./page/session

view Page() {
  <main class="dark">
    <Chart/>
    <Panel/>
    if session.is_showing_result { <Result/> }
    <toasts.ToastList/>
    <tooltips.Tooltips/>
  </main>
}
