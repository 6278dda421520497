// Measures a cloud, and names it as a cloud watcher would.
import ./cloud { Billow, Cloud }
import ./layers { Layer }
import ./scud { Scud }

// A cloud whose top is colder than this turns to ice there, and becomes a storm.
const freezing_top = -3000

const lid_story = "The bubbles run into a lid of warm air, and flatten out beneath it."

pub table Kind | title: Str                    | story: Str {
  clear        | "A clear sky"                 | "The bubbles stall too soon to make a cloud. Add moisture, or cool the air above the ground."
  puffs        | "Cumulus humilis"             | "The bubbles meet warmer air soon after they condense. Cool the air above them to let them grow."
  heaps        | "Cumulus mediocris"           | "The bubbles climb a little way as cloud, and then run out of warmth."
  towers       | "Cumulus congestus"           | "The bubbles climb for kilometers, but stop short of building a storm."
  low_shelf    | "Stratocumulus cumulogenitus" | lid_story
  middle_shelf | "Altocumulus cumulogenitus"   | lid_story
  bald_storm   | "Cumulonimbus calvus"         | "The top is turning to ice, but has no anvil. Warm the air near the top to give it one."
  anvil_storm  | "Cumulonimbus incus"          | "The bubbles freeze, turn cooler than the air around them, and spread into an anvil."
}

// A cloud is flat if it has spread wider than nine tenths of its depth. Any less is slight.
pub type Spread = absent | slight | flat(width: Int)

// Lengths are in meters, and the updraft is in kilometers an hour. With no billows there's no
// `top`.
pub data Report { kind: Kind, base: Int, top: Int?, spread: Spread, updraft: Int }

pub fn Report.of(cloud: Cloud) -> Report {
  claim result.base == cloud.base
  claim (result.kind == :clear) == cloud.billows().is_empty()
  claim if result.top is some(top) {
    cloud.billows().all(billow => billow.height + billow.rise <= top)
      and cloud.billows().any(billow => billow.height + billow.rise == top)
      and suits_depth(result.kind, top - cloud.base)
  } else {
    result.kind == :clear
  }

  // Cloud watchers know stratocumulus as a low cloud, and altocumulus as one of middling height.
  claim if result.top is some(top) { suits_top(result.kind.title, top) }

  // The caption tells of spreading just when a bubble has spread.
  spec slabs = cloud.billows().filter(billow => billow.shape == :slab)
  claim (result.spread != :absent) == cloud.billows().any(billow => billow.shape == :slab)

  // It gives a width just when the cloud is flat, whatever its name.
  claim if result.top is some(top) and width_of(slabs) is some(width) {
    result.spread == if width * 10 > (top - cloud.base) * 9 { :flat(width) } else { :slight }
  }

  // A name that tells of a flat top comes with its width, and one that denies an anvil doesn't.
  claim if result.kind is :low_shelf | :middle_shelf | :anvil_storm { result.spread is :flat(_) }
  claim if result.kind == :bald_storm { result.spread is not :flat(_) }

  billows = cloud.billows()
  readings = cloud.plumes.flat_map(plume => plume.flight.trail)
  top = billows.map(billow => billow.height + billow.rise).max()
  spread = top.map(it => spread_of(billows, it - cloud.base)) else :absent
  is_icy = readings.any(reading => reading.temperature < freezing_top)
  kind = top.map(it => kind_of(it - cloud.base, it, is_icy, spread is :flat(_)))
  fastest = readings.map(reading => reading.speed).max() else 0
  Report { kind: kind else :clear, base: cloud.base, top, spread, updraft: fastest * 36 / 10 }
}

spec fn suits_depth(kind: Kind, depth: Int) -> Bool {
  match kind {
    :clear => false
    :puffs => depth < 1500
    :heaps => 1500 <= depth < 3000
    :towers => depth >= 3000
    :low_shelf | :middle_shelf => depth >= 1500
    :bald_storm | :anvil_storm => depth >= 4000
  }
}

spec fn suits_top(title: Str, top: Int) -> Bool {
  match title {
    "Stratocumulus cumulogenitus" => top <= 4000
    "Altocumulus cumulogenitus" => 4000 < top <= 7000
    else => true
  }
}

table kind_of(depth: Int, top: Int, is_icy: Bool, is_flat: Bool) -> Kind {
  ..=1499     | _           | _    | _     => :puffs
  4000..      | _           | true | true  => :anvil_storm
  4000..      | _           | true | false => :bald_storm
  _           | ..=4000     | _    | true  => :low_shelf
  _           | 4001..=7000 | _    | true  => :middle_shelf
  1500..=2999 | _           | _    | _     => :heaps
  _           | _           | _    | _     => :towers
}

pub fn Report.is_storm(self) -> Bool { @kind is :bald_storm | :anvil_storm }

fn spread_of(billows: [Billow], depth: Int) -> Spread {
  width = width_of(billows.filter(billow => billow.shape == :slab)) else return :absent
  if width * 10 > depth * 9 { :flat(width) } else { :slight }
}

fn width_of(billows: [Billow]) -> Int? {
  left = try billows.map(billow => billow.x - billow.radius).min()
  right = try billows.map(billow => billow.x + billow.radius).max()
  right - left
}

pub fn Spread.label(self) -> Text {
  match self {
    :absent => "None"
    :slight => "Slight"
    :flat(width) => kilometers(width)
  }
}

pub fn layer_label(layer: Layer) -> Text { span_label(layer.genus.title, layer.base, layer.top) }
pub fn scud_label(scud: Scud) -> Text { span_label("Pannus", scud.base, scud.top) }

fn span_label(name: Str, base: Int, top: Int) -> Text {
  "{name}, {thousands(base)} to {kilometers(top)}"
}

pub fn kilometers(meters: Int) -> Text { "{thousands(meters)} km" }

// It's rounded as a whole number, since a float holds some halves as a little less than half.
fn thousands(number: Size) -> Text {
  tenths = (number + 50) / 100
  "{tenths / 10}.{tenths % 10}"
}
