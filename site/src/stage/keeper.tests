import ../story/cast { Prop }
import ../story/gag { Gag }
import ../story/reel { Reel }
import ../story/takes { shoot_evenly, shoot_presses }
import ./audience { body_of, props_in, stage_at }
import ./rigs/act { act_of }

// How far a prop and its keeper's head or hat go into each other.
fn intrusion(reel: Reel, gag: Gag, time: Int) -> F64 {
  var keeper = Scene {}
  add_keeper(edit keeper, gag.rig, act_of(gag, time), reel.frame(time).since(0))

  // The solids are drawn in this order: any trapdoor, the body, the head and the hat.
  solids = keeper.pieces.filter(piece => piece.marks[0] is :face(_, _) and piece.marks.size > 2)
  head = body_of(:nose, solids[1..])
  props_in(stage_at(reel, time)).map(prop => prop.overlap(head)).max() else panic("there's no prop")
}

test "the baker's hat isn't inside the pie that he carries" {
  reel = shoot_presses("1")
  expect intrusion(reel, reel.gags[0], 3800) == 0
}

test "no prop touches its keeper's head or hat, from the trapdoor until it has been thrown" {
  set_time_limit(120s)
  (rig, prop) = (Rig.all[each(0..4)], Prop.all[each(0..3)])
  reel = shoot_evenly(36, 15_000)
  gag = reel.gags.first_where(other => (other.rig, other.prop) == (rig, prop))
    else panic("no such gag")
  times =
    List.filled_by(200, i => gag.found + 20 * i) + List.filled_by(110, i => gag.struck() + 20 * i)
  expect times.filter(time => intrusion(reel, gag, time) > 0).map(time => time - gag.found) == []
}
