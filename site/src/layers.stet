// The layers of cloud that wet air makes.
import ./air { Air, Height, Level, ceiling, cloudy_humidity, level_count, level_spacing }

pub table Genus | title: Str      | story: Str {
  cirrus        | "Cirrus"        | "Wet air high up turns to ice, and the wind combs it into mares' tails."
  cirrostratus  | "Cirrostratus"  | "Saturated air high up draws a thin veil of ice over the whole sky."
  altocumulus   | "Altocumulus"   | "Wet air at a middling height breaks into the dapples of a mackerel sky."
  altostratus   | "Altostratus"   | "Saturated air at a middling height spreads a gray sheet over the whole sky."
  stratocumulus | "Stratocumulus" | "Wet air low down gathers into big rolls, with gaps between them."
  stratus       | "Stratus"       | "Saturated air low down lies over the land as one gray sheet."
  nimbostratus  | "Nimbostratus"  | "Wet air kilometers deep shuts out the light, and lets fall a steady rain."
}

// `cover` is in tenths of the sky, and `wind` is the wind halfway up the layer.
pub data Layer { genus: Genus, base: Height, top: Height, cover: Int, wind: Int }

// These hide what's above them, and dull what's beneath.
pub fn Genus.is_gray_sheet(self) -> Bool { self is :altostratus | :stratus | :nimbostratus }

// How far the humidity is over 90%, at a height in half meters. Only the sign matters.
spec fn excess_at(air: Air, halves: Int) -> Int {
  require 0 <= halves < 2 * ceiling

  (level, past) = (halves / 4000, halves % 4000)
  air.humidity_of(level) * (4000 - past) + air.humidity_of(level + 1) * past - 90 * 4000
}

// The fourth rule. Each meter of height is judged at its middle, which puts a layer's ends at the
// nearest meter. Only wet air is in a layer, so one can't run through a dot at exactly 90.
spec fn is_all_wet(layer: Layer, air: Air) -> Bool {
  air.condensation_height() <= layer.base < layer.top and every height in layer.base..layer.top {
    excess_at(air, 2 * height + 1) >= 0 and (height == layer.base or excess_at(air, 2 * height) > 0)
  }
}

// From the condensation height up, all wet air is in a layer.
spec fn fill_the_wet_air(layers: [Layer], air: Air, up_to: Height) -> Bool {
  every height in 0..up_to {
    if height >= air.condensation_height() and excess_at(air, 2 * height + 1) > 0 {
      any layer in layers { layer.base <= height < layer.top }
    }
  }
}

spec fn is_parted_from(lower: Layer, upper: Layer, air: Air) -> Bool {
  lower.top < upper.base
    or (lower.top == upper.base
      and lower.top % 2000 == 0
      and air.humidity_of(lower.top / 2000) <= 90)
}

pub fn layers_in(air: Air) -> List<Layer> {
  claim every layer in result { is_all_wet(layer, air) }
  claim fill_the_wet_air(result, air, ceiling)

  // They come lowest first, and two can only touch at a dot that isn't wet.
  claim every i in 1..result.size { is_parted_from(result[i - 1], result[i], air) }

  // Nothing fits under nimbostratus, so a sky has one at most.
  claim every i in 1..result.size { result[i].genus != :nimbostratus }

  // The fifth rule: an old link has no layer.
  claim if air.is_evenly_humid() { result.is_empty() }

  var layers = List<Layer>()

  // The ground is never wet, so the first stretch can't begin there.
  var first = 1
  for level in 1..level_count {
    // The levels from `first` up to this one are the wet run that has yet to make its layer.
    invariant every wet in first..level { is_wet(air, wet) }
    invariant 1 <= first <= level and not is_wet(air, first - 1)
    invariant every layer in layers { layer.top <= height_done(air, first, level) }
    invariant fill_the_wet_air(layers, air, height_done(air, first, level))

    // Even the lowest run ends at a dry dot at 4 km or more, so the next is too high to rain.
    invariant layers.is_empty() or height_done(air, first, level) >= 4000
    invariant every i in 1..layers.size { layers[i].genus != :nimbostratus }

    if not is_wet(air, level) {
      first = level + 1
    } else if level == level_count - 1 or not is_wet(air, level + 1) {
      if layer_of_stretch(air, first, level) is some(layer) { layers.push(layer) }
    }
  }

  layers
}

fn is_wet(air: Air, level: Level) -> Bool { air.humidity_of(level) > cloudy_humidity }

// How far up the layers are known, when the search comes to a level.
spec fn height_done(air: Air, first: Int, level: Int) -> Height {
  require 1 <= first <= level <= level_count

  if level == level_count { return ceiling }
  level_spacing * (if first == level or is_wet(air, level) { first - 1 } else { level })
}

// What the condensation height leaves of the stretch around an unbroken run of wet levels.
fn layer_of_stretch(air: Air, first: Level, last: Level) -> Layer? {
  proved require 1 <= first <= last and not is_wet(air, first - 1)
  proved require every level in first..=last { is_wet(air, level) }
  proved require last == level_count - 1 or not is_wet(air, last + 1)
  spec from = (first - 1) * level_spacing
  spec to = min((last + 1) * level_spacing, ceiling)
  claim if result is some(layer) {
    is_all_wet(layer, air) and from <= layer.base and layer.top <= to
  }

  claim if result is some(layer) and layer.genus == :nimbostratus { layer.base < 4000 }

  claim every height in from..to {
    if height >= air.condensation_height() and excess_at(air, 2 * height + 1) > 0 {
      result is some(layer) and layer.base <= height < layer.top
    }
  }

  base = max(edge_above(air, first - 1), air.condensation_height())
  top = if last == level_count - 1 { ceiling } else { edge_above(air, last) }
  if top <= base { return none }
  var points = 0
  for level in first..=last {
    points = max(points, air.humidity_of(level) - cloudy_humidity)
  }

  genus = genus_of(top - base, base, top, points == 10)
  cover = if genus == :nimbostratus { 10 } else { points }
  Layer { genus, base, top, cover, wind: air.wind_at((base + top) / 2) }
}

// Where the humidity passes 90 on its way from this level to the next, to the nearest meter.
fn edge_above(air: Air, level: Level) -> Height {
  proved require level < level_count - 1 and is_wet(air, level) != is_wet(air, level + 1)
  claim level * level_spacing <= result <= (level + 1) * level_spacing
  claim every halves in level * 4000..(level + 1) * 4000 {
    inward = if is_wet(air, level) { 2 * result - halves } else { halves - 2 * result }
    excess = excess_at(air, halves)
    (inward >= 0 or excess <= 0) and (inward < 1 or excess >= 0) and (inward < 2 or excess > 0)
  }

  way_to_edge = (cloudy_humidity - air.humidity_of(level)).abs()
  whole_way = (air.humidity_of(level + 1) - air.humidity_of(level)).abs()
  level * level_spacing + (2 * way_to_edge * level_spacing + whole_way) / (2 * whole_way)
}

table genus_of(depth: Int, base: Int, top: Int, is_whole_sky: Bool) -> Genus {
  3000.. | ..=3999 | _       | _     => :nimbostratus
  _      | _       | 7001..  | false => :cirrus
  _      | _       | 7001..  | true  => :cirrostratus
  _      | ..=1999 | ..=4000 | false => :stratocumulus
  _      | ..=1999 | ..=4000 | true  => :stratus
  _      | _       | _       | false => :altocumulus
  _      | _       | _       | true  => :altostratus
}
