// The Pie From Tuesday: a silent comedy in which things land before they're thrown.
import ./screen { Screen }

view Page() {
  <main class="dark">
    <header>
      <h1>"The Pie From Tuesday"</h1>
    </header>
    <div class="screen">
      <Screen/>
    </div>
  </main>
}
