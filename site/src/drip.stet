// A drip is wax that has spilled and hasn't set yet.
import ./candle { Post }

// `amount` is in micrograms.
pub data Drip { amount: Size, motion: Motion }

// `speed` is in millimeters a second. `heat` falls from 1 in the pool to 0, where the wax sets.
pub data Motion { angle: F32, y: F32, speed: F32 = 0, heat: F32 = 1 }

pub fn Motion.over_rim(post: Post, height: Int) -> Motion {
  Motion { angle: candle.angle_of(post), y: candle.y_of(height) }
}
