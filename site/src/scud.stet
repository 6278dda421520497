// The scud, or pannus, that hangs under nimbostratus. It's no layer, and never names a sky.
import ./air { Air, Height }
import ./layers { layers_in }

const longest_hang = 600

// `wind` is the wind halfway up the scraps.
pub data Scud { base: Height, top: Height, wind: Int }

pub fn scud_in(air: Air) -> Scud? {
  spec layers = layers_in(air)
  spec floor = air.condensation_height()

  // The sixth rule: it's only under nimbostratus, and never more than 600 m beneath its base.
  claim if result is some(scud) {
    layers.size > 0
      and layers[0].genus == :nimbostratus
      and layers[0].base - 600 <= scud.base < scud.top == layers[0].base
  }

  // It's never under the condensation height, which is the first rule, or inside a layer.
  claim if result is some(scud) {
    scud.base >= floor and every layer in layers { scud.top <= layer.base }
  }

  // Every nimbostratus has all the scud that there's room for.
  claim every layer in layers {
    if layer.genus == :nimbostratus and layer.base > floor {
      result is some(scud) and (scud.base == layer.base - 600 or scud.base == floor)
    }
  }

  claim if result is some(scud) { scud.wind == air.wind_at((scud.base + scud.top) / 2) }

  sheet = try layers_in(air).first()
  base = max(sheet.base - longest_hang, air.condensation_height())
  if sheet.genus != :nimbostratus or base == sheet.base { return none }
  Scud { base, top: sheet.base, wind: air.wind_at((base + sheet.base) / 2) }
}
