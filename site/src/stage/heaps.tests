// Props pile up on Monday. These tests look for that in what the whole stage draws.
import ../story/reel { Reel }
import ../story/takes { shoot_keys }
import ./audience { Body, graze, props_in, stage_at }

// The solid props on Monday, oldest first. A throw is only a double exposure there.
fn wrecks_at(reel: Reel, time: Int) -> List<Body> {
  props_in(stage_at(reel, time)).filter(body => body.middle.x < 0 and body.pieces[0].opacity == 1)
}

// The places in the list of any two that lie through each other.
fn clashes(wrecks: [Body]) -> List<(Int, Int)> {
  var found = List<(Int, Int)>()
  for later, wreck in wrecks {
    for earlier in 0..later {
      if wreck.overlap(wrecks[earlier]) > graze { found.push((earlier, later)) }
    }
  }

  found
}

test "four props on the Duchess can be told apart" {
  wrecks = wrecks_at(shoot_keys([3, 3, 3, 3]), 7000)
  expect wrecks.map(wreck => wreck.thing) == [:pie, :piano, :fish, :pie]
  expect clashes(wrecks) == []
}
