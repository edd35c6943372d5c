// The projectionist's controls, under the picture.
import icons { Icon }
import ./booth
import ./crank { Crank }
import ./keys { Instructions }
import ./screen
import ./tickets { Tickets }

pub view Desk() {
  <footer>
    <Crank/>
    <div class="controls">
      <p class="hint">"↺ Turn the crank to run it back."</p>
      <p class="counter" role="timer">
        {timecode(booth.film.time)}
        if booth.film.is_replaying() { <small>" of {timecode(booth.film.reel.length)}"</small> }
      </p>
      <div class="buttons">
        <button class="small" on.click={booth.toggle_pause()}>
          if booth.film.is_paused {
            <Icon name={icons.play}/> "Play"
          } else {
            <Icon name={icons.pause}/> "Pause"
          }
        </button>
        <button class="small" aria-pressed={screen.is_close_up} on.click={screen.toggle_close_up()}>
          "Close-up"
        </button>
        <Instructions/>
      </div>
    </div>
    <Tickets/>
  </footer>
}

fn timecode(time: Int) -> Text {
  "{time / 60_000}:{(time / 1000 % 60).zero_pad(2)}.{time / 100 % 10}"
}

expect timecode(725_349) == "12:05.3"
