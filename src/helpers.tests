// Short ways for tests to write values.
import ./ground { Area }

pub fn area(left: Int, top: Int, width: Int, height: Int) -> Area {
  Area.of(left, top, left + width, top + height) else panic("that isn't an area")
}
