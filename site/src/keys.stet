// The keyboard, and the instructions that list its keys.
import widgets/dialog
import widgets/shortcuts { Command }
import ./booth
import ./screen
import ./story/cast { Citizen }
import ./story/precautions { Precaution }

type Order =
  | flatten(Citizen)
  | precaution(Precaution)
  | crank(Int)
  | circle(turn: F64, pitch: F64)
  | approach(F64)
  | pause
  | close_up
  | instructions

const commands: List<Command<Order>> = [
  Command { id: :crank(-200), label: "Crank back", keys: "left" },
  Command { id: :crank(200), label: "Crank forward", keys: "right" },
  Command { id: :crank(-30), label: "Crank back a little", keys: "shift+left" },
  Command { id: :crank(30), label: "Crank forward a little", keys: "shift+right" },
  Command { id: :pause, label: "Pause or play", keys: "p" },
  Command { id: :circle(-0.1, 0), label: "Circle left", keys: "a" },
  Command { id: :circle(0.1, 0), label: "Circle right", keys: "d" },
  Command { id: :circle(0, 0.04), label: "Look from higher up", keys: "w" },
  Command { id: :circle(0, -0.04), label: "Look from lower down", keys: "s" },
  Command { id: :approach(0.1), label: "Move closer", keys: "i" },
  Command { id: :approach(-0.1), label: "Move away", keys: "o" },
  Command { id: :close_up, label: "Close-up of Tuesday", keys: "c" },
  Command { id: :instructions, label: "Show this help", keys: "?" },
  Command { id: :flatten(:mayor), label: "Flatten the Mayor", keys: "1" },
  Command { id: :flatten(:vicar), label: "Flatten the Vicar", keys: "2" },
  Command { id: :flatten(:duchess), label: "Flatten the Duchess", keys: "3" },
  Command { id: :flatten(:baker), label: "Flatten the Baker", keys: "4" },
  Command { id: :flatten(:constable), label: "Flatten the Constable", keys: "5" },
  Command { id: :flatten(:sailor), label: "Flatten the Sailor", keys: "6" },
  Command { id: :precaution(:stake(:goat)), label: "Tie the goat", keys: "7" },
  Command { id: :precaution(:stake(:barrel)), label: "Tie the barrel", keys: "8" },
  Command { id: :precaution(:stake(:bucket)), label: "Tie the bucket", keys: "9" },
  Command { id: :precaution(:sentry(:bench)), label: "Guard the bench", keys: "b" },
  Command { id: :precaution(:sentry(:shed)), label: "Guard the shed", keys: "h" },
  Command { id: :precaution(:sentry(:palm)), label: "Guard the palm", keys: "t" },
  Command { id: :precaution(:sentry(:cannon)), label: "Guard the cannon", keys: "n" },
]

var listener = shortcuts.Listener()
var shows_instructions = false

pub fn press(event: KeyEvent) {
  order = @listener.press(event, commands) else return
  match order {
    :crank(step) => booth.inch(step)
    :circle(turn, pitch) => screen.circle(turn, pitch)
    :approach(step) => screen.approach(step)
    // Only those three go on while a key is held.
    _ if event.repeat => {}
    :flatten(victim) => booth.flatten(victim)
    :precaution(precaution) => booth.ask_for(precaution)
    :pause => booth.toggle_pause()
    :close_up => screen.toggle_close_up()
    :instructions => @shows_instructions = true
  }
}

// The Help button, and the dialog that it opens.
pub view Instructions() {
  <button class="small" on.click={@shows_instructions = true}>"Help"</button>
  if @shows_instructions {
    <dialog.Dialog aria-label="How to run the film" on.close={@shows_instructions = false}>
      <h2 tabindex="-1" autofocus>"How to run the film"</h2>
      <p>
        "Click anyone on Monday, and something lands on them. Tuesday then owes the throw, which "
        "has to go through the hoop with the same number. Click several people, and each accident "
        "sets off the next. A hoop that’s waiting its turn is put away after three seconds, until "
        "Tuesday finds its prop."
      </p>
      <p>
        "You can try to stop a throw. Click the goat, the barrel or the bucket to tie it to a stake. "
        "Click a catapult (the bench, the shed, the palm or the cannon), or the prop in it, to post "
        "a sentry. Each stays until an accident uses it up, and buys you one second. It’s too late "
        "to tie a runner from when it bolts until it’s home, and to guard a catapult from when "
        "something sets off for it until it has been put right."
      </p>
      <p>
        "To call off a stake or a sentry, click it or press its key again, and Tuesday gets its second "
        "back. When it would be too late to take it, it’s too late to call it off. Asking twice within "
        "half a second counts as asking once."
      </p>
      <p>
        "Drag the picture to circle the stage, and scroll or pinch to move closer. Turn the crank "
        "counterclockwise to run the film back. A click during a replay cuts to the end of the film."
      </p>
      <shortcuts.Sheet commands={commands}/>
      <button on.click={@shows_instructions = false}>"Close"</button>
    </dialog.Dialog>
  }
}
