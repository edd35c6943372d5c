// The projector: a reel, the frame of it that's in the gate, and the motor.
import ./cast { Citizen }
import ./frame { Frame }
import ./precautions { Precaution, Taken }
import ./reel { Outcome, Reel }
import ./gag { Gag }

pub type Projector {
  pub readonly reel: Reel,

  // Taking a precaution or calling it off rebooks accidents that earlier frames were waiting for.
  // So the reel is kept as it stood each time, and those frames are shown from that.
  earlier_reels: List<Reel> = [],

  pub readonly time: Int,
  pub is_paused: Bool = false,
  pub is_held: Bool = false,  // The motor waits while there's a hand on the crank.
}
  claim 0 <= @time <= @reel.length
  claim every earlier in @earlier_reels { earlier.length <= @reel.length }

pub fn Projector.new() -> Projector { Projector { reel: Reel(), time: 0 } }

// The reel that a frame was shot on.
fn Projector.reel_at(self, time: Int) -> read Reel {
  if @earlier_reels.find_where(earlier => time <= earlier.length) is some(i) {
    @earlier_reels[i]
  } else {
    @reel
  }
}

pub fn Projector.frame(self, time: Int) -> Frame { @reel_at(time).frame(time) }

pub fn Projector.showing(self) -> Frame {
  claim result == @frame(@time) and result.time == @time
  claim every gag: Gag {
    result.gags.has(gag) == (@reel_at(@time).gags.has(gag) and gag.ordered < @time)
  }

  @frame(@time)
}

pub fn Projector.is_replaying(self) -> Bool { @time < @reel.length }

// Winds the film either way. Winding past its end shoots more.
pub fn Projector.wind_to(edit self, time: Int) {
  claim @time == max(0, time) and @reel.length == max(old @reel.length, time)
  claim @reel.gags == old @reel.gags
  claim every moment: Int { @frame(moment) == (old self).frame(moment) }

  @reel.extend_to(time)
  @time = max(0, time)
}

pub fn Projector.is_running(self) -> Bool { not @is_paused and not @is_held }

// Lets some milliseconds pass.
pub fn Projector.run(edit self, elapsed: Int) {
  claim @reel.gags == old @reel.gags
  claim @time == if (old self).is_running() { max(0, old @time + elapsed) } else { old @time }

  if @is_running() { @wind_to(@time + elapsed) }
}

// The past can't be reshot, so a click during a replay cuts to the end of the film first.
pub fn Projector.flatten(edit self, victim: Citizen) {
  claim @reel.length == old @reel.length and @reel.gags.size == old @reel.gags.size + 1
  claim @reel.gags[..old @reel.gags.size] == old @reel.gags
  claim @reel.gags.last() is some(gag) and gag.victim == victim and gag.ordered == @time
  claim every time in 0..=@reel.length { @frame(time) == (old self).frame(time) }

  // Whatever the controls were doing, the film runs on to the landing.
  claim @is_running() and @reel.gags.last() is some(gag) and gag.landed() <= @time + 250

  @run_from_end()
  @reel.flatten(victim)
}

// Like a click on Monday, it's judged at the end of the film.
pub fn Projector.ask_for(edit self, precaution: Precaution) -> Outcome {
  claim @is_running() and @time == @reel.length == old @reel.length
  claim (result == :too_soon) == precaution.is_too_soon(old @reel.last_asked, @time)
  claim result == :too_soon
    or (result == :too_late) == precaution.is_too_late(old @reel.gags, @time)
  claim result != :called_off or precaution.is_in_place(old @reel.taken, old @reel.gags, @time)
  claim result != :called_off or not precaution.is_in_place(@reel.taken, @reel.gags, @time)
  claim result != :taken or @reel.taken == old @reel.taken + [Taken { precaution, time: @time }]
  claim every time in 0..=@reel.length { @frame(time) == (old self).frame(time) }

  @run_from_end()
  before = @reel
  outcome = @reel.ask_for(precaution)
  if outcome is :taken | :called_off { @earlier_reels.push(before) }
  outcome
}

fn Projector.run_from_end(edit self) {
  @time = @reel.length
  @is_paused = false
  @is_held = false
}
