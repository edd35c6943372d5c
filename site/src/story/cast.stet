// Who and what is in the film.

// The people of Monday, any of whom can be flattened.
pub table Citizen | title: Str {
  mayor           | "the Mayor"
  vicar           | "the Vicar"
  duchess         | "the Duchess"
  baker           | "the Baker"
  constable       | "the Constable"
  sailor          | "the Sailor"
}

pub type Prop = pie | fish | piano

// The places where Tuesday puts a prop to keep it from being thrown. Each turns out to be a
// catapult, which goes off when its trigger is struck, and sheds a piece of debris as it does.
pub table Rig | debris: Str          | workings: Str {
  bench       | "a flying hat"       | "a bench and two aldermen"
  shed        | "a flying paint pot" | "a ladder and a loose plank"
  palm        | "a flying coconut"   | "a peg and a bent palm"
  cannon      | "a flying wheel"     | "a lantern and a cannon"
}

// What starts an accident. Debris comes from the accident before it.
pub type Spark = sneeze | bee | temper | debris

// What crosses the island and strikes a rig's trigger.
pub type Runner = goat | barrel | bucket

// A spark sets a runner off, which takes `lead` milliseconds. There's no runner when debris flies
// straight at the trigger.
pub table Cause     | spark: Spark | runner: Runner? | lead: Int {
  sneeze_at_goat    | :sneeze      | :goat           | 2800
  sneeze_at_barrel  | :sneeze      | :barrel         | 2800
  sting             | :bee         | :goat           | 2400
  tantrum           | :temper      | :bucket         | 2000
  debris_on_goat    | :debris      | :goat           | 1200
  debris_on_barrel  | :debris      | :barrel         | 1200
  debris_on_trigger | :debris      | none            | 0
}
