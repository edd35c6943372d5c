// Reels for the tests to look at.
import ./cast { Citizen }
import ./gag { Help }
import ./precautions { Precaution, all_precautions }
import ./reel { Reel }

// A click, after a pause of up to about 13 seconds.
pub data Click { pause: u8, victim: Citizen }

pub fn shoot(clicks: [Click]) -> Reel {
  var reel = Reel()
  for click in clicks {
    reel.extend_to(reel.length + Int(click.pause) * 50)
    reel.flatten(click.victim)
  }

  reel
}

// Like `shoot`, but no pause is as long as three seconds, and only the first `victims` are hit.
pub fn shoot_hastily(clicks: [Click], victims: Int) -> Reel {
  shoot(clicks.map(click => Click {
    pause: click.pause % 60,
    victim: Citizen.all[Int(click.victim) % victims],
  }))
}

// Goes round the citizens, with a click every `gap` milliseconds from one second in.
pub fn shoot_evenly(count: Int, gap: Int) -> Reel {
  var reel = Reel()
  for i in 0..count {
    reel.extend_to(1000 + i * gap)
    reel.flatten(Citizen.all[i % Citizen.all.size])
  }

  reel
}

// Each fresh accident at each rig, one at a time.
pub fn lone_accidents() -> Reel { shoot_evenly(20, 15_000) }

// One fresh accident, and then each knock-on at each rig.
pub fn tangle() -> Reel { shoot_evenly(21, 300) }

// The page's keys for `all_precautions`, in the same order.
pub const precaution_keys = "789bhtn"

// It's none for a key that flattens someone.
pub fn precaution_for(key: u8) -> Precaution? {
  all_precautions[try precaution_keys.bytes.find(key)]
}

// Presses one of the page's keys, at a time that's no sooner than the end of the film.
pub fn press(edit reel: Reel, time: Int, key: u8) {
  reel.extend_to(time)
  if precaution_for(key) is some(precaution) {
    _ = reel.ask_for(precaution)
  } else {
    reel.flatten(Citizen.all[key - '1'])
  }
}

// Presses keys `gap` milliseconds apart, and the first that long into the film.
pub fn shoot_presses(keys: Str, gap: Int = 600) -> Reel {
  var reel = Reel()
  for key in keys.bytes { press(edit reel, reel.length + gap, key) }
  reel
}

// A click on Monday or a try at a precaution, after a pause of up to about five seconds.
pub data Move { pause: u8, choice: u8 }

pub fn Move.time_after(self, time: Int) -> Int { time + Int(@pause) % 26 * 200 }

pub fn Move.key(self) -> u8 { "1789b2ht3n7".bytes[Int(@choice) % 11] }

// Like `shoot`, but with precautions too. It begins with a click, so there's always a gag.
pub fn shoot_moves(moves: [Move]) -> Reel {
  var reel = shoot_presses("1")
  for move in moves { press(edit reel, move.time_after(reel.length), move.key()) }
  reel
}

// Like `shoot_evenly`, but every accident gets the same help, which is asked for at the last
// moment.
pub fn shoot_helped(count: Int, gap: Int, help: Help) -> Reel {
  var reel = Reel(), helped = 0
  while helped < count {
    click = 1000 + reel.gags.size * gap
    if reel.gags.get(helped) is some(gag) and (reel.gags.size == count or gag.sparked <= click) {
      reel.extend_to(gag.bolted() - 250)
      if help.has_stake and gag.cause.runner is some(runner) { _ = reel.ask_for(:stake(runner)) }
      if help.has_sentry { _ = reel.ask_for(:sentry(gag.rig)) }
      helped += 1
    } else {
      reel.extend_to(click)
      reel.flatten(Citizen.all[reel.gags.size % Citizen.all.size])
    }
  }

  reel
}

// Between them, these two have every cause at every rig.
pub fn helped_accidents(is_tangled: Bool, help: Help) -> Reel {
  if is_tangled { shoot_helped(21, 300, help) } else { shoot_helped(20, 17_000, help) }
}
