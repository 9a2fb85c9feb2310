// The page: a canvas that fills the window, with the controls over it.
import browser
import widgets/dialog
import widgets/shortcuts
import widgets/tooltips
import ./cellar
import ./commands
import ./controls { Controls, TakeBack }
import ./gpu_finder
import ./input
import ./keeper
import ./parcel
import ./readout { Readout }
import ./session
import ./shelf_sheet { ShelfSheet }
import ./tabs

// A kept bottle is erased only by Throw away, and written only by the keeper.
claim never uses cellar.erase_bottle except [commands.ask_to_throw_away]
claim never uses cellar.write_bottle except [keeper.store]
claim before cellar.erase_bottle(_) { dialog.confirm returned true }
claim before cellar.write_bottle(_, _) { tabs.has_bottles returned true }

// A bottle is judged only by bytes that the browser has really read.
claim before parcel.unpack(packed) { Files.read_bytes returned some(packed) }

view Page() {
  var keys = shortcuts.Listener()

  <main
    class="dark"
    on.keydown={
      if commands.for_key(edit @keys, event) is some(wanted) {
        commands.run_by_key(wanted, event.repeat)
      }
    }
  >
    <canvas
      role="img"
      aria-label="A candle drips down a wine bottle on a restaurant table. The pointer and the arrow keys lean its flame."
      on.mount={session.draw_on(element)}
      on.pointerdown={input.press_pointer(event, true)}
      on.pointermove={input.move_pointer(event)}
      on.pointerup={input.press_pointer(event, false)}
      on.pointercancel={input.lose_pointer(event)}
      on.pointerleave={input.lose_pointer(event)}
    ></canvas>
    if gpu_finder.has_gpu == false {
      <p class="trouble" role="alert">"This page needs WebGPU."</p>
    } else if session.status is some(now) {
      <Readout now={now}/>
      if tabs.is_elsewhere { <TakeBack/> } else { <Controls now={now}/> }
      if shelf_sheet.is_open { <ShelfSheet now={now}/> }
    }
    <tooltips.Tooltips/>
    <dialog.ConfirmDialog/>
  </main>
}
