// What everyone has to say for themselves.
import ./cast { Citizen, Prop, Rig }
import ./gag { Gag }

pub table complaint(victim: Citizen, prop: Prop) -> Str {
  :mayor     | :pie   => "This pie has not even been BAKED yet!"
  :mayor     | :fish  => "Tomorrow’s haddock! This means war!"
  :mayor     | :piano => "I demand an apology! In advance!"
  :vicar     | :pie   => "Forgive them, for they know not what they will do."
  :vicar     | :fish  => "Fish? And it is not even Friday!"
  :vicar     | :piano => "I distinctly prayed for an organ!"
  :duchess   | :pie   => "Custard? Before the soup?"
  :duchess   | :fish  => "We have not been introduced!"
  :duchess   | :piano => "An upright! I am accustomed to a grand!"
  :baker     | :pie   => "Soggy bottom! That is Tuesday’s work!"
  :baker     | :fish  => "So fresh that nobody has caught it!"
  :baker     | :piano => "Villains! I shall rise again!"
  :constable | :pie   => "Somebody is going into custardy!"
  :constable | :fish  => "Assault! And very nearly batter!"
  :constable | :piano => "Stop, or you will have been arrested!"
  :sailor    | :pie   => "Meringue off the starboard bow!"
  :sailor    | :fish  => "Forty years at sea, and NOW I catch one!"
  :sailor    | :piano => "Sunk! On the high Cs!"
}

// What Tuesday says as the prop is put away.
pub fn denial(gag: Gag) -> Text {
  prop = gag.prop.name
  choices: [Text; 3] = match gag.rig {
    :bench => [
      "Throw a {prop}? We shall sit on our hands!",
      "The council is sitting, and will not be moved!",
      "It is the same day here as anywhere, you fossil!",
    ]
    :shed => [
      "Lock the {prop} in the shed! There! Science!",
      "A bigger padlock! And never mind that plank!",
      "No {prop} has ever escaped from this shed!",
    ]
    :palm => [
      "Up a tree, where no {prop} can do any harm!",
      "I hammered that peg in myself!",
      "You, sir, are living in the past!",
    ]
    :cannon => [
      "Hide the {prop} in the cannon! It is never used!",
      "It cannot possibly be loaded twice!",
      "What {prop}? I see only artillery!",
    ]
  }

  choices[gag.index() / Rig.all.size % choices.size]
}

// The narrator's word when Tuesday has paid for `count` landings in all.
pub fn moral(count: Int) -> Str {
  match count % 3 {
    1 => "And so both mayors were proved right. Again."
    2 => "Peace was signed. The date is disputed."
    else => "Tomorrow, as ever, was another day."
  }
}

// Everything that had a hand in a throw, in order.
pub fn culprits(gag: Gag, before: Gag?) -> Text {
  spark = match gag.cause.spark {
    :sneeze => "a sneeze"
    :bee => "a bee"
    :temper => "a tantrum"
    :debris => before?.rig.debris else panic("debris comes from the gag before")
  }

  runner = if gag.cause.runner is some(one) { "a {one.name}, " } else { "" }
  stake = if gag.help.has_stake { "your stake, " } else { "" }
  sentry = if gag.help.has_sentry { "your sentry, " } else { "" }
  "{spark}, {runner}{stake}{sentry}{gag.rig.workings}"
}
