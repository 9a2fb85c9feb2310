// What the visitor has asked for, and done with the pointers. It waits here for the next frame.
import browser
import shading { Camera2d, Vec2, vec2 }
import ./changeover { NextBottle }
import ./draft { Draft }
import ./dye { Dye }
import ./pointers { Pointers }

// The visitor `is_sure` if they've agreed to leave a bottle that isn't being kept.
pub type Order =
  | choose(Dye)
  | next_candle
  | puff(Vec2)
  | turn(Int)
  | nick
  | blow_out_or_light
  | leave(NextBottle, is_sure: Bool)
  | take_back(is_sure: Bool)
  | slice
  | zoom

var orders: List<Order> = []
var pointing = Pointers()

pub fn order(wanted: Order) { @orders.push(wanted) }

pub fn take_orders() -> List<Order> { replace(edit @orders, []) }

fn place_of(event: PointerEvent) -> Vec2 { vec2(F32(event.x), F32(event.y)) }

pub fn move_pointer(event: PointerEvent) { @pointing.move(event.id, place_of(event)) }

pub fn press_pointer(event: PointerEvent, is_pressed: Bool) {
  @pointing.press(event.id, place_of(event), is_pressed and event.button == 0)
}

pub fn lose_pointer(event: PointerEvent) { @pointing.lose(event.id) }

pub fn stir(edit air: Draft, view: Camera2d, window: Vec2) {
  @pointing.stir(edit air, view, window)
}

pub fn forget_pointers() { @pointing = Pointers() }

pub fn forget_all() { (@orders, @pointing) = ([], Pointers()) }
