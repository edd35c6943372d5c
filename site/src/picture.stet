// All that decides what the canvas shows. Painting reads no var, clock or random number, so the
// same frame always comes out the same.
import browser
import ./celluloid
import ./solid/painter
import ./stage/limelight
import ./stage/monday
import ./stage/stage
import ./story/cast { Citizen }
import ./story/frame { Frame }
import ./viewpoint { Viewpoint }

pub data Picture {
  frame: Frame,
  standpoint: Viewpoint,
  target: Citizen?,
  width: F64,
  height: F64,
  sharpness: F64,
  flickers: Bool,
}

pub fn Picture.paint(self, pen: CanvasRenderingContext2D) uses Canvas {
  claim stage.scene_of(@frame) called
  claim before celluloid.paint_wear(_, _, _, time) { time == @frame.time }

  resize(
    pen.canvas,
    (@width * @sharpness).to_int_clamped(),
    (@height * @sharpness).to_int_clamped(),
  )
  pen.set_transform(@sharpness, 0, 0, @sharpness, 0, 0)

  camera = @standpoint.camera(@width, @height)
  var scene = stage.scene_of(@frame)
  if @target is some(citizen) { monday.add_spotlight(edit scene, @frame, citizen) }

  celluloid.paint_backdrop(pen, @width, @height)
  painter.paint(pen, camera, scene)
  if limelight.limelight_in(@frame) is some(light) {
    celluloid.paint_limelight(pen, @width, @height, camera, light)
  }

  if @flickers { celluloid.paint_wear(pen, @width, @height, @frame.time) }
}

// Setting a canvas's size is slow even when it's the same.
fn resize(canvas: HTMLCanvasElement, width: Int, height: Int) {
  if canvas.width != width { canvas.width = width }
  if canvas.height != height { canvas.height = height }
}
