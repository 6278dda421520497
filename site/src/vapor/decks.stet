// A sky's layers and scud as the renderer sees them, and what they put in the way of a line of
// sight.
import shading { Rgb, Rgba, Vec3, smoothstep, vec3 }
import ../air { level_spacing }
import ../layers { Layer }
import ../paint/palette { Palette }
import ../scud { Scud }
import ./cover { Cover }
import ./creases { Creases }
import ./fleece { Fleece }
import ./ice { Ice }
import ./lighting { Lighting }
import ./overcast { sheet_color }
import ./scraps { scraps_on }
import ./tile { Tile }

// A tower fades out over this many meters as it climbs into a layer.
const sight_into_a_layer = 700

// Anything less opaque than this counts as a gap.
const faintest_cloud: F32 = 0.22

// The part of a layer that can be seen from beneath it runs from its base up to `roof`.
pub type Deck { pub readonly layer: Layer, roof: Int, cover: Cover }
  claim @roof <= @layer.top

// `color` is all that a line of sight meets between two heights.
pub data Passage { floor: F32, roof: F32, color: Rgba }

pub type Patterns { blotches: Tile, dapples: Fleece, rolls: Fleece, ice: Ice }

pub fn Patterns.new(creases: Creases) -> Patterns {
  blotches = Tile.blotched()
  Patterns {
    dapples: Fleece.dappled(blotches, creases),
    rolls: Fleece.rolled(blotches, creases),
    ice: Ice(blotches),
    blotches,
  }
}

fn Patterns.look(
  self,
  layer: Layer,
  ray: Vec3,
  threshold: F32,
  colors: Palette,
  toward_light: Vec3,
) -> Rgba {
  // No two layers have their tops between the same two levels, so no two look alike.
  strand = F32((layer.top - 1) / level_spacing)
  match layer.genus {
    :altostratus | :stratus | :nimbostratus =>
      sheet_color(layer.genus, @blotches, colors, ray).opaque()
    :altocumulus => @dapples.look(ray, strand, threshold, colors, toward_light)
    :stratocumulus => @rolls.look(ray, strand, threshold, colors, toward_light)
    :cirrus => @ice.streaks(ray, strand, layer.wind, threshold, colors)
    :cirrostratus => @ice.veil(ray, strand, layer.wind, colors)
  }
}

pub fn Deck.new(layer: Layer, patterns: Patterns) -> Deck {
  claim result.layer == layer

  // Where the cloud is doesn't depend on the light, so any light will do.
  colors = Palette.at(90)
  cover = Cover(layer.cover, (ray, threshold) => {
    patterns.look(layer, ray, threshold, colors, vec3(0, 1, 0)).a > faintest_cloud
  })

  Deck { layer, roof: min(layer.top, layer.base + sight_into_a_layer), cover }
}

// `ray` points up from the painter's eye.
pub fn Deck.passage(self, patterns: Patterns, lighting: Lighting, ray: Vec3) -> Passage {
  // A layer is painted from its own base up, and hides nothing that's lower.
  claim result.floor == F32(@layer.base) and result.roof == F32(@roof)

  colors = lighting.paints_at(F32(@layer.base))
  color = patterns.look(@layer, ray, @cover.threshold_on(ray), colors, lighting.toward_light)
  Passage { floor: F32(@layer.base), roof: F32(@roof), color: hazed(color, lighting, ray.y) }
}

pub fn passage_through(scud: Scud, patterns: Patterns, lighting: Lighting, ray: Vec3) -> Passage {
  // Scud hides nothing that's lower either.
  claim result.floor == F32(scud.base) and result.roof == F32(scud.top)

  color = scraps_on(ray, scud.wind, patterns.blotches, lighting.paints_at(F32(scud.base)))

  // It's nearer than its sheet, so it shows further down into the haze.
  hazy = hazed(color, lighting, ray.y + 0.025)
  Passage { floor: F32(scud.base), roof: F32(scud.top), color: hazy }
}

inline fn hazed(color: Rgba, lighting: Lighting, up: F32) -> Rgba {
  color.rgb().mix(lighting.paints_at(0).horizon, smoothstep(0.13, 0.01, up)).with_alpha(color.a)
}

// How much it hides of something at this height.
fn Passage.opacity_at(self, height: F32) -> F32 {
  claim if height <= @floor { result == 0.0 }

  if height <= @floor { 0.0 } else { @color.a * smoothstep(@floor, @roof, height) }
}

// How something at this height looks through the layers beneath it. They come lowest first.
pub fn seen_through(passages: [Passage], color: Rgb, height: F32) -> Rgb {
  var seen = color
  for passage in reverse passages {
    seen = seen.mix(passage.color.rgb(), passage.opacity_at(height))
  }

  seen
}
