import ../story/gag { Gag }
import ../story/reel { Reel }
import ../story/takes { shoot_keys }
import ./audience { body_of, props_in, stage_at }
import ./rigs/act { act_of }

// How far a prop and its keeper's head or hat go into each other.
fn intrusion(reel: Reel, gag: Gag, time: Int) -> F64 {
  var keeper = Scene {}
  add_keeper(edit keeper, gag.rig, act_of(gag, time), reel.frame(time).since(0))

  // The solids are drawn in this order: any trapdoor, the body, the head and the hat.
  solids = keeper.pieces.filter(piece => piece.marks[0] is :face(_, _) and piece.marks.size > 2)
  head = body_of(:nose, solids[1..])
  props_in(stage_at(reel, time)).map(prop => prop.overlap(head)).max() else panic("there's no prop")
}

test "the baker's hat isn't inside the pie that he carries" {
  reel = shoot_keys([1])
  expect intrusion(reel, reel.gags[0], 3800) == 0
}
