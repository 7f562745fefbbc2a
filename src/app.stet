// The state of the interface, and what the gardener can do to it. There are no ports here.
import ./camera { Camera }
import ./ground { Area, Direction, Length }

// The sizes that a square of the map can stand for, in centimeters.
const scales: [Length; 5] = [5, 10, 20, 50, 100]

pub data App {
  // One square of the map, so its width is the map's scale.
  cursor: Area = Area { left: 0, top: 0, right: 20, bottom: 20 },
  camera: Camera = Camera {},
}

pub fn App.scale(self) -> Length { @cursor.width() }

pub fn App.move_cursor(edit self, direction: Direction) {
  if @cursor.moved(direction, @scale()) is some(square) { @cursor = square }
}

pub fn App.zoom_in(edit self) {
  if scales.last_where(scale => scale < @scale()) is some(scale) { @set_scale(scale) }
}

pub fn App.zoom_out(edit self) {
  if scales.first_where(scale => scale > @scale()) is some(scale) { @set_scale(scale) }
}

fn App.set_scale(edit self, scale: Length) {
  @cursor = ground.square_at(@cursor.left, @cursor.top, scale)
    else panic("every scale divides the range of positions")
}
