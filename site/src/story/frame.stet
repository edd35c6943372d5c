// One frame of the film. The stage, the title cards and the debt are drawn from this alone.
import ./cast { Citizen }
import ./gag { Gag }
import ./precautions { Precaution, Taken }
import ./reel { Reel }

pub const pinned_time = 1900  // A victim lies under the prop,
pub const crawl_time = 1000   // slides out while still flat,
pub const dazed_time = 1500   // and pops up to see stars.
const crawl_speed = 4

// A precaution that's called off has left the stage after this long, before it can be taken again.
pub const leaving_time = 450

// What a clock in seconds reads while there's no moment for it to count from. It's so far before 0
// that nothing which moves by that clock has begun to.
pub const not_yet = -100.0

// It has the gags that were ordered before `time`, and the precautions that were taken before it,
// oldest first.
pub data Frame { time: Int, gags: List<Gag>, taken: List<Taken> = [] }

pub fn Frame.latest_hit(self, citizen: Citizen) -> Gag? {
  @gags.last_where(gag => gag.victim == citizen)
}

// How far a citizen has gone along their round, in milliseconds of ordinary strolling.
pub fn Frame.strolled(self, citizen: Citizen) -> Int {
  hit = @latest_hit(citizen) else return @time
  free_for = @time - hit.ordered - pinned_time
  crawled = free_for.clamp(0, crawl_time) * crawl_speed
  hit.strolled + crawled + max(0, free_for - crawl_time - dazed_time)
}

// The victim keeps to the spot from the click to the landing, however often they're hit.
pub proof fn victim_waits(reel: Reel, gag: Gag, time: Int) {
  require reel.gags.has(gag) and gag.ordered < time <= gag.landed()
  claim reel.frame(time).strolled(gag.victim) == gag.strolled
}

// How many throws Tuesday owes.
pub fn Frame.owed(self) -> Int { @gags.count(gag => @time < gag.thrown()) }

// How many seconds the viewer has bought, on the throws that have been made.
pub fn Frame.bought(self) -> Int {
  @gags.filter(gag => gag.thrown() <= @time).sum(gag => gag.help.count())
}

// The number of the gag whose throw is the next that's owed.
pub fn Frame.next_owed(self) -> Int? { @gags.first_where(gag => @time < gag.thrown())?.number }

// The next throw is one that's owed, no other that's owed comes sooner, and there's always one
// while Tuesday is in debt.
pub proof fn next_is_soonest(reel: Reel, time: Int) {
  claim match reel.frame(time).next_owed() {
    some(number) => any next in reel.gags {
      next.number == number and next.ordered < time < next.thrown() and every gag in reel.gags {
        if gag.ordered < time < gag.thrown() { next.thrown() <= gag.thrown() }
      }
    }
    none => every gag in reel.gags { not (gag.ordered < time < gag.thrown()) }
  }
}

// The seconds since a moment in the film, which are negative if it's still to come.
pub fn Frame.since(self, moment: Int) -> F64 { F64(@time - moment) / 1000.0 }

// Whether a precaution is waiting for something to use it up, or has yet to leave the stage after
// being called off.
pub fn Frame.has(self, precaution: Precaution) -> Bool {
  precaution.is_in_place(@taken, @gags, @time)
    or (@latest(precaution)?.called_off is some(time) and @time < time + leaving_time)
}

// The seconds since a precaution was last taken.
pub fn Frame.since_taken(self, precaution: Precaution) -> F64 {
  @since(@latest(precaution)?.time else panic("it never was"))
}

// The seconds since it was then called off, or `not_yet`.
pub fn Frame.since_called_off(self, precaution: Precaution) -> F64 {
  if @latest(precaution)?.called_off is some(time) { @since(time) } else { not_yet }
}

fn Frame.latest(self, precaution: Precaution) -> Taken? {
  @taken.last_where(one => one.precaution == precaution)
}
