// Which part of the yard is on the screen. The plan is drawn in centimeters.
import extra/gestures { Motion, Placement }
import ../rules/rect { Rect }
import ./document

const min_scale = 0.008
const max_scale = 4.0

// What's shown of a yard that has nothing in it.
const blank_extent = Rect { x: 0, y: 0, width: 1_600, depth: 900 }

pub var placement = Placement { scale: 0.4 }
pub var size = (800.0, 500.0)

// Until someone pans or zooms, the plan keeps fitting itself to the window.
var is_fitted = true

// How many centimeters one pixel covers, for labels that stay the same size on the screen.
pub live pixel = 1.0 / @placement.scale

pub live is_narrow = @size.0 < 700.0

pub fn resize(width: F64, height: F64) {
  if (width, height) == @size { return }
  @size = (width, height)
  if @is_fitted { fit() }
}

// The margin leaves room for the tools, the walls' labels and whatever escapes.
pub fn fit() {
  extent = document.yard.extent() else blank_extent
  (width, height) = @size
  (across, down) = (F64(max(extent.width, 600)), F64(max(extent.depth, 400)))
  sides = if width < 500.0 { 84.0 } else { width * 0.1 + 130.0 }
  scale = min((width - sides) / across, (height - 90.0) / down).clamp(min_scale, max_scale)
  x = width / 2.0 - (F64(extent.x) + F64(extent.width) / 2.0) * scale
  y = height / 2.0 - (F64(extent.y) + F64(extent.depth) / 2.0) * scale
  (@placement, @is_fitted) = (Placement { x, y, scale }, true)
}

pub fn keep_in_view(rect: Rect) {
  (left, top) = point_under(0.0, 0.0)
  (right, bottom) = point_under(@size.0, @size.1)
  if not Rect { x: left, y: top, width: right - left, depth: bottom - top }.contains(rect) { fit() }
}

pub fn follow(motion: Motion) {
  @placement.follow(motion, min_scale, max_scale)
  @is_fitted = false
}

pub fn zoom(factor: F64) {
  follow(Motion { x: @size.0 / 2.0, y: @size.1 / 2.0, scale: factor })
}

pub fn point_under(x: F64, y: F64) -> (Int, Int) {
  (east, south) = @placement.point_under(x, y)
  (to_cm(east), to_cm(south))
}

fn to_cm(position: F64) -> Int { position.round().to_int_clamped(-1_000_000, 1_000_000) }
