// The projection booth, which holds the page's film and runs it.
import ./story/cast { Citizen }
import ./story/projector { Projector }

pub var film = Projector()
pub var is_paused = false

// The motor waits while there's a hand on the crank.
var is_held = false

pub live showing = @film.showing()

// Even a paused film starts again, so that the prop lands at once.
pub fn flatten(victim: Citizen) {
  @film.flatten(victim)
  @is_paused = false
}

// Lets some milliseconds pass.
pub fn run(elapsed: Int) {
  if not @is_paused and not @is_held { wind(elapsed) }
}

pub fn wind(step: Int) { @film.wind_to(@film.time + step) }

// Winds the film and leaves it there.
pub fn inch(step: Int) {
  wind(step)
  @is_paused = true
}

pub fn replay(from: Int) {
  @film.wind_to(from)
  @is_paused = false
}

pub fn hold() { @is_held = true }

pub fn let_go() { @is_held = false }

pub fn toggle_pause() { @is_paused = not @is_paused }
