// Converts between times and places on a strip, which stands for `length` milliseconds.

pub data Scale { length: Size }

pub fn Scale.percent(self, time: Int) -> F64 { F64(time) * 100.0 / F64(max(@length, 1)) }

// The time under the pointer, for an event on an element that's as wide as the strip.
pub fn Scale.time_at(self, event: PointerEvent) -> Size {
  (event.x / max(event.width, 1.0) * F64(@length)).round().to_int_clamped(0, @length)
}
