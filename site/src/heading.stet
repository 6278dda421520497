// Which cloud a sky is named for.
import ./layers { Genus, Layer }
import ./report { Kind, Report }

pub type Heading = bubbles(Kind) | layer(Genus)

// `layers` come lowest first.
pub fn Heading.of(report: Report, layers: [Layer]) -> Heading {
  // It only names what's there, and never calls a cloudy sky clear, or hides a thunderstorm.
  claim result == :bubbles(report.kind) or (layers.size > 0 and result == :layer(layers[0].genus))
  claim (result == :bubbles(:clear)) == (report.kind == :clear and layers.is_empty())
  claim if report.kind is :bald_storm | :anvil_storm { result == :bubbles(report.kind) }

  // Any other billows give way just to stratus and nimbostratus.
  claim if report.kind is not :clear | :bald_storm | :anvil_storm and layers.size > 0 {
    (result is :layer(_)) == (layers[0].genus is :stratus | :nimbostratus)
  }

  lowest = layers.first() else return :bubbles(report.kind)
  swallows_billows = lowest.genus is :stratus | :nimbostratus and not report.is_storm()
  if report.kind == :clear or swallows_billows {
    :layer(lowest.genus)
  } else {
    :bubbles(report.kind)
  }
}

pub fn Heading.title(self) -> Str {
  match self {
    :bubbles(kind) => kind.title
    :layer(genus) => genus.title
  }
}

pub fn Heading.story(self) -> Str {
  match self {
    :bubbles(kind) => kind.story
    :layer(genus) => genus.story
  }
}
