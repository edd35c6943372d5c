// A jointed puppet, which plays every human part. It's about 2.1 units tall without its hat.
import math { pi }
import ../solid/geometry { Place }
import ../solid/scene { Scene, black, panel, white }

pub type Hat = topper | bowler | saucer | bonnet | toque | helmet | cap | bearskin

pub table Costume | coat: F64 | girth: F64 | hat: Hat  | hat_tone: F64 | has_skirt: Bool {
  monday_mayor    | 0.14      | 0.56       | :topper   | 0.12          | false
  tuesday_mayor   | 1.0       | 0.56       | :topper   | 1.0           | false
  vicar           | 0.14      | 0.3        | :saucer   | 0.14          | true
  duchess         | 0.42      | 0.4        | :bonnet   | 1.0           | true
  baker           | 1.0       | 0.5        | :toque    | 1.0           | false
  constable       | 0.24      | 0.42       | :helmet   | 0.2           | false
  sailor          | 0.5       | 0.33       | :cap      | 1.0           | false
  alderman        | 0.3       | 0.47       | :bowler   | 0.12          | false
  workman         | 1.0       | 0.48       | :cap      | 0.25          | false
  clerk           | 0.2       | 0.29       | :bowler   | 0.12          | false
  fishwife        | 0.3       | 0.42       | :cap      | 1.0           | true
  sentry          | 0.46      | 0.38       | :bearskin | 0.11          | false
}

// Angles are in radians, and swing a limb forward from hanging straight down.
pub data Pose {
  stride: F64 = 0.0,
  kick: F64 = 0.0,
  sit: F64 = 0.0,  // Swings both legs.
  left_arm: F64 = 0.0,
  right_arm: F64 = 0.0,
  spread: F64 = 0.0,  // Throws all four limbs out sideways.
  arm_length: F64 = 0.68,
  lean: F64 = 0.0,
  glance: F64 = 0.0,
  hat_lift: F64? = 0.0,  // It's none while the hat is elsewhere.
  is_shouting: Bool = false,
}

pub const hip_height = 0.62
pub const shoulder_height = hip_height + 0.72

// How tall someone stands, with their hat on.
pub table height_in(hat: Hat) -> F64 {
  :topper or :toque or :helmet or :bonnet => 2.85
  :bowler or :saucer                      => 2.45
  :cap                                    => 2.35
  :bearskin                               => 3.0
}

pub fn walking(seconds: F64) -> Pose {
  swing = 0.55 * (seconds * 9).sin()
  Pose { stride: swing, left_arm: -swing, right_arm: swing }
}

pub fn flailing(seconds: F64) -> Pose {
  swing = 0.7 * (seconds * 24).sin()
  Pose {
    left_arm: 2.6 + swing,
    right_arm: 2.6 - swing,
    spread: 0.4,
    hat_lift: 0.35,
    is_shouting: true,
  }
}

pub fn fuming(seconds: F64) -> Pose {
  Pose {
    right_arm: 2.3 + 0.4 * (seconds * 15).sin(),
    left_arm: -0.4,
    lean: 0.12,
    is_shouting: (seconds * 11).sin() > 0,
  }
}

pub fn add_figure(edit scene: Scene, place: Place, costume: Costume, pose: Pose) {
  hips = place.moved(0, hip_height, 0)
  add_leg(
    edit scene,
    hips.moved(0.17, 0, 0).rolled(pose.spread / 2).tipped(-pose.sit - pose.stride),
  )
  add_leg(
    edit scene,
    hips.moved(-0.17, 0, 0).rolled(-pose.spread / 2).tipped(pose.stride - pose.sit - pose.kick),
  )

  chest = hips.tipped(pose.lean)
  add_body(edit scene, chest, costume)
  for (side, swing) in [(1.0, pose.left_arm), (-1.0, pose.right_arm)] {
    shoulder = chest.moved(side * (costume.girth * 0.75 + 0.06), shoulder_height - hip_height, 0)
    add_arm(
      edit scene,
      shoulder.tipped(-swing).rolled(side * (0.3 + pose.spread)),
      pose.arm_length,
      costume.coat,
    )
  }

  head = chest.moved(0, 1.17, 0).tipped(pose.lean / 2).turned(pose.glance)
  add_head(edit scene, head, not costume.has_skirt, pose.is_shouting)
  if pose.hat_lift is some(lift) {
    add_hat(edit scene, head.moved(0, 0.27 + lift, 0), costume.hat, costume.hat_tone)
  }

  scene.shadow(place.origin, costume.girth + 0.12)
}

fn add_leg(edit scene: Scene, hip: Place) {
  foot = hip.moved(0, -hip_height, 0)
  scene.cord([hip.origin, foot.point(0, 0.1, 0)], 0.2, 0.2)
  scene.decorate(:cord([foot.point(0, 0.08, 0), foot.point(0, 0.08, 0.26)], 0.18, black))
}

fn add_arm(edit scene: Scene, shoulder: Place, length: F64, tone: F64) {
  hand = shoulder.point(0, -length, 0)
  scene.cord([shoulder.origin, hand], 0.2, tone * 0.5)
  scene.decorate(:cord([shoulder.origin, hand], 0.14, tone * 0.88))
  scene.decorate(:dot(hand, 0.13, 0.35))
  scene.decorate(:dot(hand, 0.105, white))
}

fn add_body(edit scene: Scene, chest: Place, costume: Costume) {
  girth = costume.girth
  hem = if costume.has_skirt { (-0.42, girth * 1.45) } else { (-0.06, girth * 0.75) }
  scene.lathe(chest, [hem, (0.32, girth), (0.86, girth * 0.6)], costume.coat)

  // The front of the coat slopes back from the belly to the collar.
  front = chest.moved(0, 0.32, girth * 0.87).tipped(-girth * 0.62)
  trim = if costume.coat > 0.6 { black } else { white }
  if costume.hat == :topper {
    scene.decorate(:face(panel(front.moved(-0.2, 0, 0).rolled(-0.6), 0.16, 0.62), trim))
  } else {
    for y in [0.05, 0.22, 0.39] {
      scene.decorate(:face(panel(front.moved(0, y, 0), 0.07, 0.07), trim))
    }
  }
}

fn add_head(edit scene: Scene, head: Place, has_mustache: Bool, is_shouting: Bool) {
  scene.lathe(head, [(-0.33, 0.24), (-0.16, 0.37), (0.3, 0.35)], white)
  face = head.moved(0, 0, 0.32)
  for x in [-0.12, 0.12] {
    scene.decorate(:face(panel(face.moved(x, 0.05, 0), 0.055, 0.09), black))
  }

  if has_mustache {
    scene.decorate(:face(panel(face.moved(0, -0.13, 0), 0.34, 0.06), black))
  }

  if is_shouting {
    scene.decorate(:face(panel(face.moved(0, -0.28, -0.04), 0.14, 0.14), black))
  }

  scene.dot(face.point(0, 0, 0.06), 0.065, 0.62)
}

pub fn add_hat(edit scene: Scene, place: Place, hat: Hat, tone: F64) {
  // It's worn on the back of the head, so that the camera can see the face from above.
  crown = place.tipped(-0.2)
  brim = brim_of(hat)
  if brim > 0 {
    scene.lathe(crown, [(0.0, brim), (0.04, brim)], tone, sides: 8)
  }

  match hat {
    :topper => scene.lathe(crown, [(0.04, 0.29), (0.7, 0.35)], tone)
    :bowler | :saucer => scene.lathe(crown, [(0.04, 0.33), (0.24, 0.3), (0.35, 0.15)], tone)
    :toque => scene.lathe(crown, [(0.0, 0.33), (0.5, 0.46), (0.66, 0.3)], tone)
    :helmet => scene.lathe(crown, [(0.0, 0.42), (0.42, 0.3), (0.66, 0.06)], tone)
    :cap => scene.lathe(crown, [(0.0, 0.36), (0.2, 0.43)], tone)
    :bearskin => {
      scene.lathe(crown, [(-0.05, 0.38), (0.6, 0.44), (0.9, 0.26)], tone)
      scene.cord([crown.point(0.44, 0.1, 0.1), crown.point(0.5, 0.75, 0.1)], 0.14, 0.98)
    }
    :bonnet => {
      scene.lathe(crown, [(0.04, 0.3), (0.22, 0.26)], tone)
      scene.cord(
        [crown.point(0, 0.2, 0), crown.point(0, 0.7, -0.15), crown.point(0, 0.7, -0.5)],
        0.14,
        black,
      )
    }
  }
}

table brim_of(hat: Hat) -> F64 {
  :topper or :bowler => 0.48
  :saucer or :bonnet => 0.64
  else               => 0.0
}

// Steam from the ears of someone who's standing at `place`.
pub fn add_steam(edit scene: Scene, place: Place, seconds: F64) {
  for puff in 0..6 {
    age = (seconds * 0.9 + F64(puff) / 6).floor_mod(1)
    ear = place.turned(pi * F64(puff % 2))
    scene.dot(
      ear.point(0.4 + 0.7 * age.sqrt(), 1.85 + 1.3 * age * age, 0),
      0.07 + 0.2 * age,
      white,
      opacity: 1 - age,
    )
  }
}
