// An upright rectangle, in the world's millimeters or the window's pixels.
import shading { Quad, Vec2 }

// `low` is the top left corner, and `high` is the bottom right.
pub data Area { low: Vec2, high: Vec2 }

pub fn Area.around(middle: Vec2, reach: F32) -> Area {
  Area { low: middle - reach, high: middle + reach }
}

pub fn Area.size(self) -> Vec2 { @high - @low }

pub fn Area.middle(self) -> Vec2 { (@low + @high) / 2 }

pub fn Area.quad(self) -> Quad { Quad.rectangle(@middle(), @size(), 0) }

pub fn Area.moved(self, offset: Vec2) -> Area { Area { low: @low + offset, high: @high + offset } }

pub fn Area.grown(self, margin: F32) -> Area { Area { low: @low - margin, high: @high + margin } }

// The least area that has both in it.
pub fn Area.joined(self, other: Area) -> Area {
  Area { low: @low.min(other.low), high: @high.max(other.high) }
}

pub fn Area.mix(self, other: Area, share: F32) -> Area {
  Area { low: @low.mix(other.low, share), high: @high.mix(other.high, share) }
}

// This is 0 anywhere inside.
pub fn Area.distance_to(self, at: Vec2) -> F32 { (at - at.max(@low).min(@high)).length() }
