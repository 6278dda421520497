// A sky's layers and scud as the renderer sees them, and what they put in the way of a line of
// sight.
import shading { Rgb, Rgba, Vec3, smoothstep, vec3 }
import ../air { level_spacing }
import ../layers { Layer }
import ../paint/camera { Camera }
import ../paint/palette { Palette }
import ../scud { Scud }
import ./thresholds { Thresholds }
import ./creases { Creases }
import ./fleece { Fleece }
import ./ice { Ice }
import ./lighting { Lighting }
import ./overcast { sheet_color }
import ./scraps { scraps_on }
import ./tile { Tile }

// A tower fades out over this many meters as it climbs into a layer.
const sight_into_a_layer = 700

// Anything less opaque than this counts as a gap.
const faintest_cloud: F32 = 0.22

// A layer or the scud, by the way that it's painted. Only one with gaps is thinned to its cover.
pub type Deck = scraps(Scud) | gray_sheet(Layer) | veil(Layer) | broken(Layer, Texture, Thresholds)

pub type Texture = dapples | rolls | streaks

// The line of sight through a point of the picture. `ray` points up from the painter's eye.
pub data Sight { camera: Camera, x: F64, y: F64, ray: Vec3 }

// `color` is all that a line of sight meets between two heights.
pub data Passage { floor: F32, roof: F32, color: Rgba }

pub type Patterns { blotches: Tile, dapples: Fleece, rolls: Fleece, ice: Ice }

pub fn Patterns.new(creases: Creases) -> Patterns {
  blotches = Tile.blotched()
  Patterns {
    dapples: Fleece.dappled(blotches, creases),
    rolls: Fleece.rolled(blotches, creases),
    ice: Ice(blotches),
    blotches,
  }
}

// No two layers have their tops between the same two levels, so no two look alike.
fn strand_of(layer: Layer) -> F32 { F32((layer.top - 1) / level_spacing) }

fn Patterns.look(
  self,
  layer: Layer,
  texture: Texture,
  ray: Vec3,
  threshold: F32,
  colors: Palette,
  toward_light: Vec3,
) -> Rgba {
  strand = strand_of(layer)
  match texture {
    :dapples => @dapples.look(ray, strand, threshold, colors, toward_light)
    :rolls => @rolls.look(ray, strand, threshold, colors, toward_light)
    :streaks => @ice.streaks(ray, strand, layer.wind, threshold, colors)
  }
}

pub fn Deck.of(layer: Layer, patterns: Patterns) -> Deck {
  claim result.layer() == layer

  texture: Texture = match layer.genus {
    :altostratus | :stratus | :nimbostratus => return :gray_sheet(layer)
    :cirrostratus => return :veil(layer)
    :altocumulus => :dapples
    :stratocumulus => :rolls
    :cirrus => :streaks
  }

  // Where the cloud is doesn't depend on the light, so any light will do.
  colors = Palette.at(90)
  thresholds = Thresholds(layer.cover, (ray, threshold) => {
    patterns.look(layer, texture, ray, threshold, colors, vec3(0, 1, 0)).a > faintest_cloud
  })

  :broken(layer, texture, thresholds)
}

pub fn Deck.layer(self) -> Layer? {
  match self {
    :scraps(_) => none
    :gray_sheet(layer) | :veil(layer) | :broken(layer, _, _) => layer
  }
}

pub fn Deck.scud(self) -> Scud? {
  if self is :scraps(scud) { scud } else { none }
}

// The part of a layer that can be seen from beneath it runs from its base up to this height.
fn roof_of(layer: Layer) -> Int {
  claim result <= layer.top

  min(layer.top, layer.base + sight_into_a_layer)
}

pub fn Deck.passage(self, patterns: Patterns, lighting: Lighting, sight: Sight) -> Passage {
  // A layer is painted from its own base up, and hides nothing that's lower. Nor does scud.
  claim if @layer() is some(layer) {
    result.floor == F32(layer.base) and result.roof == F32(roof_of(layer))
  }

  claim if self is :scraps(scud) {
    result.floor == F32(scud.base) and result.roof == F32(scud.top)
  }

  (floor, roof): (Int, Int) = match self {
    :scraps(scud) => (scud.base, scud.top)
    :gray_sheet(layer) | :veil(layer) | :broken(layer, _, _) => (layer.base, roof_of(layer))
  }

  // Scud stays put when the view steps back. It's nearer than its sheet, so it also shows further
  // down into the haze.
  (ray, clear_of_haze): (Vec3, F32) = if self is :scraps(_) {
    (sight.camera.steady_ray(sight.x, sight.y), 0.025)
  } else {
    (sight.ray, 0.0)
  }

  color = @look(patterns, ray, lighting.paints_at(F32(floor)), lighting.toward_light)
  Passage {
    floor: F32(floor),
    roof: F32(roof),
    color: hazed(color, lighting, ray.y + clear_of_haze),
  }
}

fn Deck.look(self, patterns: Patterns, ray: Vec3, colors: Palette, toward_light: Vec3) -> Rgba {
  match self {
    :scraps(scud) => scraps_on(ray, scud.wind, patterns.blotches, colors)
    :gray_sheet(layer) => sheet_color(layer.genus, patterns.blotches, colors, ray).opaque()
    :veil(layer) => patterns.ice.veil(ray, strand_of(layer), layer.wind, colors)
    :broken(layer, texture, thresholds) =>
      patterns.look(layer, texture, ray, thresholds.along(ray), colors, toward_light)
  }
}

inline fn hazed(color: Rgba, lighting: Lighting, up: F32) -> Rgba {
  color.rgb().mix(lighting.paints_at(0).horizon, smoothstep(0.13, 0.01, up)).with_alpha(color.a)
}

// How much it hides of something at this height.
fn Passage.opacity_at(self, height: F32) -> F32 {
  claim if height <= @floor { result == 0.0 }

  if height <= @floor { 0.0 } else { @color.a * smoothstep(@floor, @roof, height) }
}

// How something at this height looks through the layers beneath it. They come lowest first.
pub fn seen_through(passages: [Passage], color: Rgb, height: F32) -> Rgb {
  var seen = color
  for passage in reverse passages {
    seen = seen.mix(passage.color.rgb(), passage.opacity_at(height))
  }

  seen
}
