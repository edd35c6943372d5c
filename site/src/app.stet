// The Pie From Tuesday: a silent comedy in which things land before they're thrown.
import widgets/toasts
import ./booth
import ./desk { Desk }
import ./keys
import ./screen { Screen }
import ./title_card { TitleCard }

live owed = booth.showing.owed()
live bought = booth.showing.bought()

view Page() {
  <main class="dark" on.keydown={keys.press(event)}>
    <header>
      <h1>"The Pie From Tuesday"</h1>
      <div class="account">
        <p class="debt" role="status">
          if @owed == 0 {
            "Tuesday owes nothing."
          } else {
            "Tuesday owes {@owed.with_noun("throw", "throws")}."
          }
        </p>
        <p class="bought" role="status">
          if @bought > 0 { "You’ve bought {@bought.with_noun("second", "seconds")}." }
        </p>
      </div>
      <div class="invitation" aria-live="polite">
        if @owed > 0 and not booth.has_tried_precaution {
          <p>
            <strong>"Try to stop the throw! "</strong>
            "Click the goat, the barrel or the bucket to tie it, or a catapult to guard it."
          </p>
        }
      </div>
    </header>
    <div class="screen">
      <Screen/>
      <TitleCard/>
    </div>
    <Desk/>
    <toasts.ToastList/>
  </main>
}
