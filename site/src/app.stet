// Hubs and Handshakes: the page as a whole.
import ./page/map { Chart }

view Page() {
  <main class="dark">
    <Chart/>
  </main>
}
