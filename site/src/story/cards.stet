// Which title card is up in a frame.
import ./frame { Frame }
import ./lines

const card_time = 2600

// A line that has had to wait longer than this would be about something else by now.
const patience = 1500

// The narrator has no name.
pub data Card { words: Text, speaker: Text?, from: Int }

pub fn card_in(frame: Frame) -> Card? {
  var free_from = 0
  for cue in cues(frame).sorted_by(cue => cue.from) {
    from = max(cue.from, free_from)
    if from > cue.from + patience { continue }
    if frame.time < from { return none }
    if frame.time < from + card_time { return Card { ..cue, from } }
    free_from = from + card_time
  }

  none
}

// Every line that wants a card, and when.
fn cues(frame: Frame) -> List<Card> {
  tuesday = "the Mayor of Tuesday"
  var wanted = List<Card>()
  for i, gag in frame.gags {
    victim = "{gag.victim.title} of Monday"
    wanted.push(Card {
      words: lines.complaint(gag.victim, gag.prop),
      speaker: victim,
      from: gag.landed() + 350,
    })

    wanted.push(Card { words: lines.denial(gag), speaker: tuesday, from: gag.found + 2000 })
    wanted.push(Card { words: lines.excuse(gag), speaker: tuesday, from: gag.thrown() + 700 })

    curtain = gag.thrown() + 3800
    if (frame.gags.get(i + 1)?.ordered else curtain) >= curtain {
      wanted.push(Card { words: lines.moral(gag.number), speaker: none, from: curtain })
    }
  }

  wanted
}
