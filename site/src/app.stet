// Change at the Hub: grow an airline by timing its flights to meet.
import ./views/world { World }

view Page() {
  <main class="dark game">
    <header><h1>"Change at the Hub"</h1></header>
    <World/>
  </main>
}
