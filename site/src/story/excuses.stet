// What Tuesday says as a prop flies off anyway.
import ./cast { Cause, Runner }
import ./gag { Gag }

// One that blames nothing suits any accident. Those come last, so that they're used last.
pub table Excuse | blames: Runner? | words: Str {
  spokesgoat     | :goat           | "That goat does not speak for the government!"
  sympathizer    | :goat           | "The goat is plainly a Monday sympathizer!"
  butting        | :goat           | "Butting is not throwing! Look it up!"
  acted_alone    | :barrel         | "The barrel acted alone!"
  resignation    | :barrel         | "The barrel has been asked to resign!"
  rolling_stock  | :barrel         | "We are not liable for rolling stock!"
  alibi          | :bucket         | "I was nowhere near my foot at the time!"
  misplaced      | :bucket         | "Who put that bucket where I was angry?"
  obituary       | :bucket         | "Reports that I kicked the bucket are exaggerated!"
  coincidence    | :debris         | "A coincidence! ANOTHER coincidence!"
  leftovers      | :debris         | "That was left over from the last accident!"
  one_thing      | :debris         | "One thing has merely led to another!"
  departure      | none            | "It was not thrown! It left!"
  denial         | none            | "We deny everything, starting yesterday!"
  export         | none            | "That was an export!"
  obstruction    | none            | "Your island got in the way!"
  gravity        | none            | "Gravity is a private matter!"
}

pub fn Excuse.suits(self, cause: Cause) -> Bool {
  @blames is none or @blames == cause.runner or (@blames == :debris and cause.spark == :debris)
}

// Whether every excuse that suits a cause is made for one of these gags.
pub spec fn use_up(gags: [Gag], cause: Cause) -> Bool {
  every excuse: Excuse {
    if excuse.suits(cause) {
      any gag in gags { gag.excuse == excuse }
    }
  }
}

// Of the excuses that suit a cause, the one that has gone longest without being made.
pub fn freshest(earlier: [Gag], cause: Cause) -> Excuse {
  claim result.suits(cause)
  claim every i, gag in earlier {
    if gag.excuse == result { use_up(earlier[i..], cause) }
  }

  Excuse.all
      .filter(excuse => excuse.suits(cause))
      .min_by(excuse => earlier.find_last_where(gag => gag.excuse == excuse) else -1)
    else panic("some excuses suit anything")
}

// Eight excuses suit any accident.
pub proof fn takes_eight(gags: [Gag], cause: Cause) {
  require use_up(gags, cause)
  claim gags.size >= 8

  counts_up(gags, cause, Excuse.all.size)
}

// There's a gag for each of the first `count` excuses that suits the cause.
proof fn counts_up(gags: [Gag], cause: Cause, count: Size) {
  require use_up(gags, cause) and count <= Excuse.all.size
  claim gags.count(gag => Int(gag.excuse) < count)
    >= Excuse.all[..count].count(excuse => excuse.suits(cause))

  if count > 0 {
    counts_up(gags, cause, count - 1)
    spec last = Excuse.all[count - 1]
    prove if last.suits(cause) {
      any gag in gags { gag.excuse == last }
    }
  }
}
