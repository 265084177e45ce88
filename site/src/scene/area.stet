// A rectangle of the screen, in pixels.
pub data Area { left: F64, top: F64, right: F64, bottom: F64 }

pub fn Area.at(x: F64, y: F64, width: F64, height: F64) -> Area {
  Area { left: x, top: y, right: x + width, bottom: y + height }
}

pub fn Area.is_clear_of(self, other: Area) -> Bool {
  @right <= other.left or other.right <= @left or @bottom <= other.top or other.bottom <= @top
}

pub fn Area.is_inside(self, other: Area) -> Bool {
  other.left <= @left and @right <= other.right and other.top <= @top and @bottom <= other.bottom
}
