// All that decides what the canvas shows. Painting reads no var, clock or random number, so the
// same frame always comes out the same.
import browser
import vectors { vec2 }
import ./aim { Target }
import ./celluloid
import ./solid/callouts
import ./solid/camera { Camera }
import ./solid/painter
import ./solid/scene { Scene }
import ./stage/limelight
import ./stage/stage
import ./story/frame { Frame }
import ./viewpoint { Viewpoint }

pub data Picture {
  frame: Frame,
  standpoint: Viewpoint,
  target: Target?,
  width: F64,
  height: F64,
  sharpness: F64,
  flickers: Bool,
}

// `plate` is a spare canvas, which is wiped before it's used.
pub fn Picture.paint(self, pen: CanvasRenderingContext2D, plate: CanvasRenderingContext2D)
    uses Canvas {
  claim stage.scene_of(@frame) called
  claim before celluloid.paint_wear(_, _, _, time) { time == @frame.time }

  @fit(pen)
  camera = @standpoint.camera(@width, @height)
  var scene = stage.scene_of(@frame)
  if @target is some(target) { aim.add_spotlight(edit scene, @frame, target) }

  layout = callouts.lay_out(scene, camera, vec2(@width, @height))
  scene.featured.extend(layout.hidden)

  celluloid.paint_backdrop(pen, @width, @height)
  painter.paint(pen, camera, scene)
  for pieces in [scene.featured, scene.starring] {
    if not pieces.is_empty() { @expose_again(pen, plate, camera, Scene { pieces }) }
  }

  painter.paint_callouts(pen, layout.callouts)
  if limelight.limelight_in(@frame) is some(light) {
    celluloid.paint_limelight(pen, @width, @height, camera, light)
  }

  if @flickers { celluloid.paint_wear(pen, @width, @height, @frame.time) }
}

// A double exposure. It's faded as a whole, so that a solid thing only changes where it was hidden.
fn Picture.expose_again(
  self,
  pen: CanvasRenderingContext2D,
  plate: CanvasRenderingContext2D,
  camera: Camera,
  scene: Scene,
) {
  @fit(plate)
  plate.clear_rect(0, 0, @width, @height)
  painter.paint(plate, camera, scene)

  pen.save()
  pen.reset_transform()
  pen.global_alpha = 0.6
  pen.draw_image(plate.canvas, 0, 0)
  pen.restore()
}

fn Picture.fit(self, pen: CanvasRenderingContext2D) {
  // The browser refuses to copy from a canvas that has no pixels.
  width = max(1, (@width * @sharpness).to_int_clamped())
  height = max(1, (@height * @sharpness).to_int_clamped())

  // Setting a canvas's size is slow even when it's the same.
  canvas = pen.canvas
  if canvas.width != width { canvas.width = width }
  if canvas.height != height { canvas.height = height }
  pen.set_transform(@sharpness, 0, 0, @sharpness, 0, 0)
}
