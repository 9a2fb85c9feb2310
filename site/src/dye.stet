// The colors that candles come in. Left alone they're burned in this order, in which each stands
// out from the one before.
import shading { Rgb, srgb }

pub table Dye | label: Str  | hex: u32 {
  ivory       | "Ivory"     | 0xf4e6c8
  crimson     | "Crimson"   | 0xd21f33
  saffron     | "Saffron"   | 0xf7b218
  teal        | "Teal"      | 0x12a5a0
  rose        | "Rose"      | 0xf78fae
  cobalt      | "Cobalt"    | 0x2f5fdc
  tangerine   | "Tangerine" | 0xf5701c
  fern        | "Fern"      | 0x6fb53c
  plum        | "Plum"      | 0x8a3bb0
}

pub fn Dye.color(self) -> Rgb { srgb(@hex) }

pub fn Dye.following(self) -> Dye { Dye.all[(Int(self) + 1) % Dye.all.size] }
