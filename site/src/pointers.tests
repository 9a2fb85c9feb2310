import shading { vec2 }

// The camera or the window may be somewhere else at each frame.
data Frame { left: i8, top: i8, zoom: u8, width: u8 }

fn show(frame: Frame, edit pointers: Pointers, edit air: Draft) {
  window = vec2(320 + 4 * F32(frame.width), 600)
  size = window * (0.1 + F32(frame.zoom) / 100)
  pointers.stir(
    edit air,
    Camera2d { top_left: vec2(F32(frame.left), F32(frame.top)), size },
    window,
  )
  air.step(0, 0, 1.0 / 60.0)
}

test "a pointer that's at rest leaves the air as if it weren't there, however the view moves" (
  x: u8,
  y: u8,
  frames: List<Frame>,
) {
  var resting = Pointers(), absent = Pointers(), air = Draft(1), still_air = Draft(1)
  resting.move(vec2(F32(x), F32(y)))
  for frame in frames {
    show(frame, edit resting, edit air)
    show(frame, edit absent, edit still_air)
    expect air.lean == still_air.lean
  }
}

test "a pointer that's waved makes one gust that way, by the millimeters that it crosses" {
  side: F32 = each(-1.0, 1.0)
  var pointers = Pointers(), air = Draft(1), expected = Draft(1)
  pointers.move(vec2(200, 50))
  pointers.move(vec2(200 + side * 64, 50))
  expected.wave(vec2(side * 32, 0))
  for _ in 0..2 {
    pointers.stir(
      edit air,
      Camera2d { top_left: vec2(-9, 7), size: vec2(256, 128) },
      vec2(512, 256),
    )
    expect air == expected
  }
}
