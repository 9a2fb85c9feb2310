fn notched_by(millimeters: Size) -> Crown {
  var notched = candle.Candle()
  notched.melt_rim(0, millimeters * candle.post_per_mm)
  Crown.of(notched)
}

fn width_of_dip(top: Crown) -> Int { top.posts_y.count(y => y > 1) }

test "a notch that a spill has worn is drawn as it is" {
  top = notched_by(1)
  expect filled(top) == top and widened(top, candle.angle_of(each(0, 3, 6))) == top
}

test "a nick keeps its depth as it turns, and takes in more posts when it's seen edge on" {
  (quarters, posts) = each((0, 1), (1, 5), (2, 1), (3, 5))
  drawn = widened(notched_by(5), candle.angle_of(6 * quarters))
  expect width_of_dip(drawn) == posts and drawn.posts_y.max() == 5
  expect width_of_dip(filled(notched_by(5))) == 0
}
