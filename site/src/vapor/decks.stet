// A sky's layers as the renderer sees them, and what they put in the way of a line of sight.
import shading { Rgb, Rgba, Vec3, smoothstep }
import ../layers { Layer }
import ./lighting { Lighting }
import ./overcast { sheet_color }
import ./tile { Tile }

// A tower fades out over this many meters as it climbs into a gray sheet.
const sight_into_a_sheet = 700

// The part of a layer that can be seen from beneath it lies between `floor` and `roof`.
pub type Deck { pub readonly layer: Layer, floor: Int, roof: Int }
  claim @layer.base <= @floor and @roof <= @layer.top

// `color` is all that a line of sight meets between two heights.
pub data Passage { floor: F32, roof: F32, color: Rgba }

pub type Patterns { blotches: Tile }

pub fn Patterns.new() -> Patterns { Patterns { blotches: Tile.blotched() } }

pub fn Deck.new(layer: Layer) -> Deck {
  claim result.layer == layer

  Deck { layer, floor: layer.base, roof: min(layer.top, layer.base + sight_into_a_sheet) }
}

// `ray` points up from the painter's eye.
pub fn Deck.passage(self, patterns: Patterns, lighting: Lighting, ray: Vec3) -> Passage {
  claim result.floor == F32(@floor) and result.roof == F32(@roof)

  colors = lighting.paints_at(F32(@floor))
  color = match @layer.genus {
    :altostratus | :stratus | :nimbostratus =>
      sheet_color(@layer.genus, patterns.blotches, colors, ray).opaque()
    else => shading.transparent
  }

  hazy = color.rgb().mix(lighting.paints_at(0).horizon, smoothstep(0.13, 0.01, ray.y))
  Passage { floor: F32(@floor), roof: F32(@roof), color: hazy.with_alpha(color.a) }
}

// How much it hides of something at this height.
fn Passage.opacity_at(self, height: F32) -> F32 {
  claim if height <= @floor { result == 0.0 }

  if height <= @floor { 0.0 } else { @color.a * smoothstep(@floor, @roof, height) }
}

// How something at this height looks through the layers beneath it. They come lowest first.
pub fn seen_through(passages: [Passage], color: Rgb, height: F32) -> Rgb {
  var seen = color
  for passage in reverse passages {
    seen = seen.mix(passage.color.rgb(), passage.opacity_at(height))
  }

  seen
}
