import shading { vec2 }

// The camera or the window may be somewhere else at each frame.
data Frame { left: i8, top: i8, zoom: u8, width: u8 }

fn show(frame: Frame, edit pointers: Pointers, edit air: Draft) {
  window = vec2(320 + 4 * F32(frame.width), 600)
  size = window * (0.1 + F32(frame.zoom) / 100)
  pointers.stir(
    edit air,
    Camera2d { top_left: vec2(F32(frame.left), F32(frame.top)), size },
    window,
  )
  air.step(none, 0, 1.0 / 60.0)
}

test "a pointer that's at rest leaves the air as if it weren't there, however the view moves" (
  x: u8,
  y: u8,
  frames: List<Frame>,
) {
  var resting = Pointers(), absent = Pointers(), air = Draft(1), still_air = Draft(1)
  resting.move(1, vec2(F32(x), F32(y)))
  for frame in frames {
    show(frame, edit resting, edit air)
    show(frame, edit absent, edit still_air)
    expect air == still_air
  }
}

test "a pointer that's waved makes one gust that way, by the millimeters that it crosses" {
  side: F32 = each(-1.0, 1.0)
  var pointers = Pointers(), air = Draft(1), expected = Draft(1)
  pointers.move(1, vec2(200, 50))
  pointers.move(1, vec2(200 + side * 64, 50))
  expected.wave(vec2(side * 32, 0))
  for _ in 0..2 {
    pointers.stir(
      edit air,
      Camera2d { top_left: vec2(-9, 7), size: vec2(256, 128) },
      vec2(512, 256),
    )
    expect air == expected
  }
}

type Finger = Int where 0 <= it < 3
type Gesture = move | press | lift | leave
data Touch { finger: Finger, gesture: Gesture, x: u8, y: u8 }

test "each finger waves by its own movement, and the last that's still down holds the flame" (
  touches: List<Touch>,
) {
  var pointers = Pointers(), air = Draft(1), expected = Draft(1)
  var places: [Vec2?; 3] = [none, none, none], down = List<Finger>()
  for Touch { finger, gesture, x, y } in touches {
    at = vec2(F32(x), F32(y))
    match gesture {
      :move => pointers.move(finger, at)
      :press | :lift => pointers.press(finger, at, gesture == :press)
      :leave => pointers.lose(finger)
    }

    pointers.stir(
      edit air,
      Camera2d { top_left: Vec2.zero(), size: vec2(256, 256) },
      vec2(256, 256),
    )

    expected.wave(if gesture == :leave { Vec2.zero() } else { at - (places[finger] else at) })
    places[finger] = if gesture == :leave { none } else { at }
    if gesture != :move { down.retain(other => other != finger) }
    if gesture == :press { down.push(finger) }
    expected.held_at = if down.last() is some(last) { places[last] } else { none }
    expect air == expected
  }
}
