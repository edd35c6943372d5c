// A ticket for each gag on the reel, from which its landing or its accident can be seen again.
import browser
import ./booth
import ./story/gag { Gag }
import ./story/lines

// A replay starts a little early, so that the eye can settle.
const run_up = 700

// A ticket that's brought into view stops this many pixels from the edge.
const margin = 3.0

live gags = booth.film.reel.gags

// Throws are made in order, so these are the first gags.
live paid = @gags.count(gag => gag.thrown() <= booth.film.reel.length)

live next = booth.showing.next_owed()

pub view Tickets() {
  if @gags.is_empty() {
    <p class="blurb">
      "One banner says Monday, the other says Tuesday, and unfortunately both are right. "
      "Whatever is thrown into yesterday lands first. Drag the picture to circle the stage."
    </p>
  } else {
    <Strip/>
  }
}

view Strip() {
  var is_under_mouse = false
  var drawn = @gags.size

  // How many tickets there were when a new one first came in under the mouse.
  var held: Int? = none

  // How far the strip was scrolled when the mouse last kept it from showing the mark.
  var stopped_at: F64? = none

  task follow_mark {
    restart on @next, @gags.size

    if not @is_under_mouse {
      @held = none
    } else if @held is none and @drawn < @gags.size {
      @held = @drawn
    }

    await next_draw()
    if @is_under_mouse {
      // New tickets come in at the front, and mustn't push the others along.
      strip().scroll_left += box_of(@drawn).left - box_of(@gags.size).left
      @stopped_at = strip().scroll_left
    } else {
      show_mark()
    }

    @drawn = @gags.size
  }

  // If the viewer has scrolled in the meantime, the strip stays where they put it.
  fn catch_up() {
    if @stopped_at == strip().scroll_left {
      @held = none
      show_mark()
    }

    @is_under_mouse = false
    @stopped_at = none
  }

  <ol
    id="tickets"
    aria-label="Tuesday’s account"
    reversed
    class.held={@held is not none}
    style.--held={@held else 0}
    on.pointerenter={if not event.touch { @is_under_mouse = true }}
    on.pointerleave={if not event.touch { catch_up() }}
  >
    for gag in @gags.reversed() key gag.number { <Ticket gag={gag}/> }
  </ol>
}

fn strip() -> HTMLElement { document.element("ol#tickets") }

fn box_of(number: Int) -> DOMRect {
  document.element("li#ticket-{number}").get_bounding_client_rect()
}

// Only the strip is scrolled, since scrolling what's round it could take the crank away.
fn show_mark() {
  ticket = box_of(@next else return)
  room = strip().get_bounding_client_rect()
  if ticket.left < room.left {
    strip().scroll_left += ticket.left - room.left - margin
  } else if ticket.right > room.right {
    strip().scroll_left += ticket.right - room.right + margin
  }
}

view Ticket(gag: Gag) {
  <li
    id="ticket-{gag.number}"
    class.owed={gag.number > @paid}
    aria-current={if gag.number == @next { "true" } else { none }}
  >
    <button class="plain landing" on.click={booth.replay(gag.ordered - run_up)}>
      "{gag.number}. A {gag.prop.name} on {gag.victim.title}"
    </button>
    <p class="complaint">"“{lines.complaint(gag.victim, gag.prop)}”"</p>
    if gag.number > @paid {
      <p>"Not thrown yet"</p>
    } else {
      <button class="plain" on.click={booth.replay(gag.sparked - run_up)}>
        "Thrown by {lines.culprits(gag, gag.previous_in(@gags))}"
      </button>
    }
  </li>
}
