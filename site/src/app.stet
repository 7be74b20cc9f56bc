// Hubs and Handshakes: the page as a whole.
import widgets/dialog
import widgets/toasts
import widgets/tooltips
import ./page/help { Help }
import ./page/keyboard
import ./page/map { Chart }
import ./page/panel { Panel }
import ./page/result { Result }

view Page() {
  <main class="dark" on.keydown={keyboard.hear_key(event)} on.pointerdown={keyboard.hear_press()}>
    <Chart/>
    <Panel/>
    if result.is_showing { <Result/> }
    if help.is_open { <Help/> }
    <dialog.ConfirmDialog/>
    <toasts.ToastList/>
    <tooltips.Tooltips/>
  </main>
}
