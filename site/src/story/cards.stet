// Which title card is up in a frame.
import ./frame { Frame }
import ./lines
import ./gag { Gag }

const card_time = 2600

// A line that has had to wait longer than this would be about something else by now.
const patience = 1500

// The narrator has no name.
pub data Card { words: Text, speaker: Text?, from: Int }

data Cue { words: Text, speaker: Text?, from: Int, is_excuse: Bool = false }

pub fn card_in(frame: Frame) -> Card? {
  var free_from = 0, excused = 0
  for cue in cues(frame).sorted_by(cue => cue.from) {
    from = max(cue.from, free_from)
    if from > cue.from + patience { continue }

    // Every throw gets its excuse, so no other line may keep the next one waiting too long.
    if cue.is_excuse {
      excused += 1
    } else if frame.gags.get(excused) is some(next) {
      if from + card_time > excuse_time(next) + patience { continue }
    }

    if frame.time < from { return none }
    if frame.time < from + card_time {
      return Card { words: cue.words, speaker: cue.speaker, from }
    }

    free_from = from + card_time
  }

  none
}

fn excuse_time(gag: Gag) -> Int { gag.thrown() + 700 }

// Every line that wants a card, and when.
fn cues(frame: Frame) -> List<Cue> {
  tuesday = "the Mayor of Tuesday"
  var wanted = List<Cue>()
  for i, gag in frame.gags {
    victim = "{gag.victim.title} of Monday"
    complaint = lines.complaint(gag.victim, gag.prop)
    wanted.push(Cue { words: complaint, speaker: victim, from: gag.landed() + 350 })
    wanted.push(Cue { words: lines.denial(gag), speaker: tuesday, from: gag.found + 2000 })
    wanted.push(Cue {
      words: gag.excuse.words,
      speaker: tuesday,
      from: excuse_time(gag),
      is_excuse: true,
    })

    curtain = gag.thrown() + 3800
    if (frame.gags.get(i + 1)?.ordered else curtain) >= curtain {
      wanted.push(Cue { words: lines.moral(gag.number), speaker: none, from: curtain })
    }
  }

  wanted
}
