// The page: a canvas that fills the window, with the controls over it.
import browser
import ./session

view Page() {
  <main>
    <canvas
      role="img"
      aria-label="A candle drips down a wine bottle on a restaurant table."
      on.mount={session.draw_on(element)}
      on.pointerdown={session.press_pointer(event, true)}
      on.pointermove={session.move_pointer(event)}
      on.pointerup={session.press_pointer(event, false)}
      on.pointercancel={session.lose_pointer()}
      on.pointerleave={session.lose_pointer()}
    ></canvas>
    <p>
      if session.has_gpu == false { "This page needs WebGPU." } else { "Evening {session.evening}" }
    </p>
  </main>
}
