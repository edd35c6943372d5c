// One frame of the film. The stage, the title cards and the debt are drawn from this alone.
import ./cast { Citizen }
import ./gag { Gag }
import ./precautions { Precaution, Taken }

pub const pinned_time = 1900  // A victim lies under the prop,
pub const crawl_time = 1000   // slides out while still flat,
pub const dazed_time = 1500   // and pops up to see stars.
const crawl_speed = 4

// It has the gags that were ordered before `time`, and the precautions that were taken before it,
// oldest first.
pub data Frame { time: Int, gags: List<Gag>, taken: List<Taken> = [] }

pub fn Frame.latest_hit(self, citizen: Citizen) -> Gag? {
  @gags.last_where(gag => gag.victim == citizen)
}

// How far a citizen has gone along their round, in milliseconds of ordinary strolling.
pub fn Frame.strolled(self, citizen: Citizen) -> Int {
  hit = @latest_hit(citizen) else return @time
  free_for = @time - hit.ordered - pinned_time
  crawled = free_for.clamp(0, crawl_time) * crawl_speed
  hit.strolled + crawled + max(0, free_for - crawl_time - dazed_time)
}

// How many throws Tuesday owes.
pub fn Frame.owed(self) -> Int { @gags.count(gag => @time < gag.thrown()) }

// How many seconds the viewer has bought, on the throws that have been made.
pub fn Frame.bought(self) -> Int {
  @gags.filter(gag => gag.thrown() <= @time).sum(gag => gag.help.count())
}

// The number of the gag whose throw is the next that's owed.
pub fn Frame.next_owed(self) -> Int? { @gags.first_where(gag => @time < gag.thrown())?.number }

// The seconds since a moment in the film, which are negative if it's still to come.
pub fn Frame.since(self, moment: Int) -> F64 { F64(@time - moment) / 1000.0 }

// Whether a precaution is in place, and nothing has yet set off to use it up.
pub fn Frame.has(self, precaution: Precaution) -> Bool {
  precaution.is_in_place(@taken, @gags, @time)
}

// The seconds since a precaution was last taken.
pub fn Frame.since_taken(self, precaution: Precaution) -> F64 {
  @since(@taken.last_where(one => one.precaution == precaution)?.time else panic("it never was"))
}
