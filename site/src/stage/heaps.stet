// How props pile up. Every prop comes down on its victim. Any that are in its way dodge it, and hop
// on top of it. So a heap has its oldest prop at the top, and as that's the next to be paid for,
// nothing ever goes from under anything else.
import ../solid/geometry { Point, point, up }
import ../story/cast { Prop }
import ../story/frame { Frame }
import ../story/gag { Gag }
import ./journey
import ./monday
import ./motion { ease, hop, mix }
import ./props { Wreck }

// A heap that would be taller than a banner is squashed to fit.
pub const tallest = 6.2

// A heap dodges this far, away from Tuesday.
const clearance = 3.0

// How far a wreck reaches from its middle along its own x and z, and how high it holds another.
table bulk_of(prop: Prop) -> Point {
  :pie   => point(0.88, 0.6, 0.88)
  :fish  => point(1.4, 0.95, 0.3)
  :piano => point(1.2, 1.5, 0.6)
}

// `reach` is from the spot, along the stage's x and z. `gags` has those that are still on the
// stage.
data Heap { foot: Gag, spot: Point, reach: Point, gags: List<Gag> }

fn heap_of(gag: Gag, time: Int) -> Heap {
  bulk = bulk_of(gag.prop)
  (sin, cos) = (journey.skew_of(gag).sin().abs(), journey.skew_of(gag).cos())
  turned = point(bulk.x * cos + bulk.z * sin, 0, bulk.x * sin + bulk.z * cos)
  Heap {
    foot: gag,
    spot: monday.spot_of(gag),
    reach: if gag.prop == :pie { bulk } else { turned },
    gags: if journey.is_on_stage(gag, time) { [gag] } else { [] },
  }
}

fn Heap.touches(self, other: Heap) -> Bool {
  gap = (@spot - other.spot).abs() - @reach - other.reach
  gap.x < 0 and gap.z < 0
}

// How each of the frame's gags lies on Monday, in the same order.
pub fn wrecks_in(frame: Frame) -> List<Wreck> {
  var wrecks = frame.gags.map(gag => Wreck { foot: gag, position: monday.spot_of(gag) })
  var heaps = List<Heap>()
  for gag in frame.gags {
    heaps.retain(heap => journey.is_on_stage(heap.foot, gag.ordered))
    var heap = heap_of(gag, frame.time), is_alone = true
    while heaps.find_where(other => other.touches(heap)) is some(i) {
      other = heaps.swap_remove(i)
      heap.reach = heap.reach.max(other.reach)
      heap.gags = other.gags + heap.gags
      is_alone = false
    }

    if not is_alone {
      heap.gags.sort_by(member => member.number)
      pile_up(edit wrecks, heap, frame)
    }

    heaps.push(heap)
  }

  wrecks
}

// Moves each prop of a new heap toward its place there, from wherever it had got to.
fn pile_up(edit wrecks: List<Wreck>, heap: Heap, frame: Frame) {
  full_height = heap.gags.sum(gag => bulk_of(gag.prop).y * journey.presence(gag, frame.time))
  squeeze = tallest / max(tallest, full_height)
  var height = 0.0
  for i, gag in reverse heap.gags {
    // It's out of the way as the newcomer lands, unless it has only just landed itself.
    start = max(heap.foot.ordered, gag.landed())
    seconds = frame.since(start)
    clear = F64(max(heap.foot.landed() - start, 100)) / 1000
    part = ease(seconds, 0, clear)
    load = if i == 0 { 0.0 } else { journey.presence(heap.gags[i - 1], frame.time) }

    edit wreck = wrecks[gag.index()]
    wreck.foot = heap.foot
    wreck.position = wreck.position.mix(heap.spot + up(height), part)
    wreck.squeeze = mix(wreck.squeeze, squeeze, part)
    wreck.load = mix(wreck.load, load, part)
    wreck.stillness = max(wreck.stillness, part)
    if gag.number != heap.foot.number {
      wreck.dodge = max(wreck.dodge, clearance * (part - ease(seconds, clear, clear + 0.45)))
      wreck.leap = max(wreck.leap, 0.9 * hop(seconds, 0, clear + 0.5))
    }

    height += bulk_of(gag.prop).y * squeeze
  }
}
