// The projection booth, which holds the page's film and runs it.
import ./story/cast { Citizen }
import ./story/projector { Projector }

pub var film = Projector()
pub live showing = @film.showing()

pub fn flatten(victim: Citizen) { @film.flatten(victim) }

// Lets some milliseconds pass.
pub fn run(elapsed: Int) { @film.wind_to(@film.time + elapsed) }
