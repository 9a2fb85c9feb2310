// Makes a nick plain to see. The glow of pale wax would hide one, and so would seeing it edge on.
import shading { Vec2, cos, saturate, sin, smoothstep, vec2 }
import ../candle { Post, post_count }
import ../crown { Crown }
import ./stage { tilt }

// How far a post dips below its neighbors, in millimeters. This leaves out the shallow notches that
// spills wear.
fn depth_at(top: Crown, post: Post) -> F32 {
  beside = top.posts_y[(post + post_count - 1) % post_count] + top.posts_y[(post + 1) % post_count]
  depth = top.posts_y[post] - beside / 2
  depth * smoothstep(1.4, 2, depth)
}

// The rim as it would be without its nicks.
pub fn filled(top: Crown) -> Crown {
  var whole = top
  for post in 0..post_count { whole.posts_y[post] -= depth_at(top, post) }
  whole
}

fn seen_at(post: Post, turn: F32) -> Vec2 {
  facing = candle.angle_of(post) + turn
  vec2(sin(facing), tilt * cos(facing))
}

// The rim with each nick as wide in the picture as it would be at the front.
pub fn widened(top: Crown, turn: F32) -> Crown {
  reach = (seen_at(1, 0) - seen_at(0, 0)).length()
  var drawn = top
  whole = filled(top)
  for nick in 0..post_count {
    depth = depth_at(top, nick)
    if depth == 0 { continue }
    for post in 0..post_count {
      share =
        saturate(1 - (seen_at(post, turn) - seen_at(nick, turn)).length_squared() / reach.powi(2))
      drawn.posts_y[post] = max(drawn.posts_y[post], whole.posts_y[post] + depth * share)
    }
  }

  drawn
}
