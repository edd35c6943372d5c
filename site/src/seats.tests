// Where the tests of sight watch from: a device's screen, and a place round the stage.
import vectors { vec2 }
import ./solid/camera { Camera, Pixel }
import ./viewpoint { Viewpoint }

// The size of each one's window, and of the picture in it. app.tests checks these against the page.
pub table Device    | window: (Int, Int) | width: F64 | height: F64 {
  laptop            | (1280, 800)        | 1280       | 646
  phone             | (390, 800)         | 390        | 504
  phone_on_its_side | (844, 390)         | 652        | 372
}

pub fn Device.size(self) -> Pixel { vec2(@width, @height) }

pub fn Device.camera(self, from: Viewpoint = Viewpoint {}) -> Camera {
  from.camera(@width, @height)
}

// Any place round the stage, for a test to take as a parameter.
pub data Seat { turn: u8, pitch: u8 }

// It looks from any height that the viewer can.
pub fn Seat.viewpoint(self) -> Viewpoint { @pitched(9) }

// An upright phone's camera is 0.2 steeper than that. This brings those heights to a laptop too.
pub fn Seat.steep_viewpoint(self) -> Viewpoint { @pitched(11) }

fn Seat.pitched(self, steps: u8) -> Viewpoint {
  Viewpoint { turn: F64(@turn) * 0.4, pitch: 0.15 + 0.1 * F64(@pitch % steps) }
}
