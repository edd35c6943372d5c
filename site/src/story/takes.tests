// Reels for the tests to look at.
import ./cast { Citizen }
import ./reel { Reel }

// A click, after a pause of up to about 13 seconds.
pub data Click { pause: u8, victim: Citizen }

pub fn shoot(clicks: [Click]) -> Reel {
  var reel = Reel()
  for click in clicks {
    reel.extend_to(reel.length + Int(click.pause) * 50)
    reel.flatten(click.victim)
  }

  reel
}

// Like `shoot`, but no pause is as long as three seconds, and only the first `victims` are hit.
pub fn shoot_hastily(clicks: [Click], victims: Int) -> Reel {
  shoot(clicks.map(click => Click {
    pause: click.pause % 60,
    victim: Citizen.all[Int(click.victim) % victims],
  }))
}

// Goes round the citizens, with a click every `gap` milliseconds from one second in.
pub fn shoot_evenly(count: Int, gap: Int) -> Reel {
  var reel = Reel()
  for i in 0..count {
    reel.extend_to(1000 + i * gap)
    reel.flatten(Citizen.all[i % Citizen.all.size])
  }

  reel
}

// Presses number keys, `gap` milliseconds apart, and the first that long into the film.
pub fn shoot_keys(keys: [Int], gap: Int = 600) -> Reel {
  var reel = Reel()
  for key in keys {
    reel.extend_to(reel.length + gap)
    reel.flatten(Citizen.all[key - 1])
  }

  reel
}

// Each fresh accident at each rig, one at a time.
pub fn lone_accidents() -> Reel { shoot_evenly(20, 15_000) }

// One fresh accident, and then each knock-on at each rig.
pub fn tangle() -> Reel { shoot_evenly(21, 300) }
