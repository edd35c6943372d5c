// The projection booth, which holds the page's film and runs it.
import widgets/toasts
import ./story/cast { Citizen }
import ./story/precautions { Precaution }
import ./story/projector { Projector }

pub var film = Projector()

// Whether the viewer has asked for a precaution, in time or not.
pub var has_tried_precaution = false

pub live showing = @film.showing()

pub fn flatten(victim: Citizen) { @film.flatten(victim) }

pub fn ask_for(precaution: Precaution) {
  @has_tried_precaution = true
  notice = match @film.ask_for(precaution) {
    :taken => if precaution is :stake(_) { "Tied!" } else { "On guard!" }
    :called_off => "Called off!"
    :too_late => "Too late!"
    :too_soon => return
  }

  toasts.show(notice, duration: 2s)
}

pub fn run(elapsed: Int) { @film.run(elapsed) }

pub fn wind(step: Int) { @film.wind_to(@film.time + step) }

// Winds the film and leaves it there.
pub fn inch(step: Int) {
  wind(step)
  @film.is_paused = true
}

pub fn replay(from: Int) {
  @film.wind_to(from)
  @film.is_paused = false
}

pub fn hold() { @film.is_held = true }

pub fn let_go() { @film.is_held = false }

pub fn toggle_pause() { @film.is_paused = not @film.is_paused }
