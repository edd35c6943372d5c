// The Pie From Tuesday: a silent comedy in which things land before they're thrown.
import ./booth
import ./desk { Desk }
import ./keys
import ./screen { Screen }
import ./title_card { TitleCard }

live owed = booth.showing.owed()

view Page() {
  <main class="dark" on.keydown={keys.press(event)}>
    <header>
      <h1>"The Pie From Tuesday"</h1>
      <p class="debt" role="status">
        if @owed == 0 {
          "Tuesday owes nothing."
        } else {
          "Tuesday owes {@owed.with_noun("throw", "throws")}."
        }
      </p>
    </header>
    <div class="screen">
      <Screen/>
      <TitleCard/>
    </div>
    <Desk/>
  </main>
}
