// The projector: a reel, the frame of it that's in the gate, and the motor.
import ./cast { Citizen }
import ./frame { Frame }
import ./reel { Reel }
import ./gag { Gag }

pub type Projector {
  pub readonly reel: Reel,
  pub readonly time: Int,
  pub is_paused: Bool = false,
  pub is_held: Bool = false,  // The motor waits while there's a hand on the crank.
}
  claim 0 <= @time <= @reel.length

pub fn Projector.new() -> Projector { Projector { reel: Reel(), time: 0 } }

pub fn Projector.showing(self) -> Frame {
  claim result.time == @time
  claim every gag: Gag {
    result.gags.has(gag) == (@reel.gags.has(gag) and gag.ordered < @time)
  }

  @reel.frame(@time)
}

pub fn Projector.is_replaying(self) -> Bool { @time < @reel.length }

// Winds the film either way. Winding past its end shoots more.
pub fn Projector.wind_to(edit self, time: Int) {
  claim @time == max(0, time) and @reel.length == max(old @reel.length, time)
  claim @reel.gags == old @reel.gags
  claim every moment: Int { @reel.frame(moment) == (old @reel).frame(moment) }

  @reel.extend_to(time)
  @time = max(0, time)
}

pub fn Projector.is_running(self) -> Bool { not @is_paused and not @is_held }

// Lets some milliseconds pass.
pub fn Projector.run(edit self, elapsed: Int) {
  claim @reel.gags == old @reel.gags
  claim @time == if (old self).is_running() { max(0, old @time + elapsed) } else { old @time }

  if @is_running() { @wind_to(@time + elapsed) }
}

// The past can't be reshot, so a click during a replay cuts to the end of the film first.
pub fn Projector.flatten(edit self, victim: Citizen) {
  claim @reel.length == old @reel.length and @reel.gags.size == old @reel.gags.size + 1
  claim @reel.gags[..old @reel.gags.size] == old @reel.gags
  claim @reel.gags.last() is some(gag) and gag.victim == victim and gag.ordered == @time
  claim every time in 0..=@reel.length { @reel.frame(time) == (old @reel).frame(time) }

  // Whatever the controls were doing, the film runs on to the landing.
  claim @is_running() and @reel.gags.last() is some(gag) and gag.landed() <= @time + 250

  @time = @reel.length
  @reel.flatten(victim)
  @is_paused = false
  @is_held = false
}
