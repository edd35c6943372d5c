// A ticket for each gag on the reel, from which its landing or its accident can be seen again.
import ./booth
import ./story/gag { Gag }
import ./story/lines

// A replay starts a little early, so that the eye can settle.
const run_up = 700

live gags = booth.film.reel.gags

// Throws are made in order, so these are the first gags.
live paid = @gags.count(gag => gag.thrown() <= booth.film.reel.length)

pub view Tickets() {
  if @gags.is_empty() {
    <p class="blurb">
      "One banner says Monday, the other says Tuesday, and unfortunately both are right. "
      "Whatever is thrown into yesterday lands first. Drag the picture to circle the stage."
    </p>
  } else {
    <ol aria-label="Tuesday’s account" reversed>
      for gag in @gags.reversed() key gag.number { <Ticket gag={gag}/> }
    </ol>
  }
}

view Ticket(gag: Gag) {
  <li class.owed={gag.number > @paid}>
    <button class="plain landing" on.click={booth.replay(gag.ordered - run_up)}>
      "{gag.number}. A {gag.prop.name} on {gag.victim.title}"
    </button>
    if gag.number > @paid {
      <p>"Not thrown yet"</p>
    } else {
      <button class="plain" on.click={booth.replay(gag.sparked - run_up)}>
        "Thrown by {lines.culprits(gag, @gags.get(gag.number - 2))}"
      </button>
    }
  </li>
}
