// Which cloud a sky is named for.
import ./layers { Genus, Layer }
import ./report { Kind, Report }

pub type Heading = bubbles(Kind) | layer(Genus)

// `layers` come lowest first.
pub fn Heading.of(survey: Report, layers: [Layer]) -> Heading {
  // It only names what's there, and never calls a cloudy sky clear, or hides a thunderstorm.
  claim result == :bubbles(survey.kind) or (layers.size > 0 and result == :layer(layers[0].genus))
  claim (result == :bubbles(:clear)) == (survey.kind == :clear and layers.is_empty())
  claim if survey.kind is :bald_storm | :anvil_storm { result == :bubbles(survey.kind) }

  // Any other billows give way just to stratus and nimbostratus.
  claim if survey.kind is not :clear | :bald_storm | :anvil_storm and layers.size > 0 {
    (result is :layer(_)) == (layers[0].genus is :stratus | :nimbostratus)
  }

  lowest = layers.first() else return :bubbles(survey.kind)
  swallows_billows = lowest.genus is :stratus | :nimbostratus and not survey.is_storm()
  if survey.kind == :clear or swallows_billows {
    :layer(lowest.genus)
  } else {
    :bubbles(survey.kind)
  }
}

pub fn Heading.title(self) -> Str {
  match self {
    :bubbles(kind) => kind.title
    :layer(genus) => genus.title
  }
}

pub fn Heading.story(self) -> Str {
  match self {
    :bubbles(kind) => kind.story
    :layer(genus) => genus.story
  }
}
