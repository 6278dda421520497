import ./air { Air, Degrees }
import ./bubble { Bubble, Flight, Reading }
import ./cloud { Plume, Shape, grow }
import ./presets { Preset }
import ./testing/skies { evenly_humid }

fn kind_in(sample: Air, seed: Int = 1) -> Kind { Report.of(grow(sample, seed)).kind }

fn billow_at(shape: Shape, x: Int, height: Int) -> Billow {
  Billow { shape, x, height, z: 0, radius: 500, rise: 200, time: 0 }
}

test "a cloud is measured to the edges of its billows" {
  trail: List<Reading> = [
    Reading { time: 0, x: 0, height: 4000, temperature: 0, speed: 25 },
    Reading { time: 9, x: 0, height: 9000, temperature: -3500, speed: 0 },
  ]
  flight = Flight { bubble: Bubble { radius: 1, warmth: 1, mixing: 1 }, trail, ending: :escaped }
  billows: List<Billow> = [
    billow_at(:heap, -9000, 8800), billow_at(:slab, -2000, 8000), billow_at(:slab, 6000, 8000),
  ]
  expect Report.of(Cloud { base: 1000, stature: 9500, plumes: [Plume { flight, billows }] })
    == Report { kind: :anvil_storm, base: 1000, top: 9000, spread: :flat(9000), updraft: 90 }
}

// A cloud of one billow, whose bubble ends at `temperature`. With a `spread`, that billow is a
// slab.
fn report_on(depth: Int, temperature: Int, spread: Int, base: Int = 1000) -> Report {
  trail: List<Reading> = [Reading { time: 0, x: 0, height: base + depth, temperature, speed: 0 }]
  flight = Flight { bubble: Bubble { radius: 1, warmth: 1, mixing: 1 }, trail, ending: :escaped }
  heap = billow_at(:heap, 0, base + depth - 200)
  billow = if spread == 0 { heap } else { Billow { ..heap, shape: :slab, radius: spread / 2 } }
  Report.of(Cloud { base, stature: base + depth, plumes: [Plume { flight, billows: [billow] }] })
}

fn title_of(depth: Int, temperature: Int, spread: Int) -> Text {
  report_on(depth, temperature, spread).kind.title
}

// Each pair of rows lies on the two sides of an edge.
test title_of {
  1499, 0, 0        => "Cumulus humilis"
  1500, 0, 0        => "Cumulus mediocris"
  2999, 0, 0        => "Cumulus mediocris"
  3000, 0, 0        => "Cumulus congestus"
  3999, -4000, 0    => "Cumulus congestus"
  4000, -4000, 0    => "Cumulonimbus calvus"
  9000, -3000, 0    => "Cumulus congestus"
  9000, -3001, 0    => "Cumulonimbus calvus"
  9000, -4000, 8100 => "Cumulonimbus calvus"
  9000, -4000, 8102 => "Cumulonimbus incus"
  1499, -4000, 9000 => "Cumulus humilis"
  1500, -4000, 9000 => "Stratocumulus cumulogenitus"
  2000, 0, 1800     => "Cumulus mediocris"
  2000, 0, 1802     => "Stratocumulus cumulogenitus"
  3999, -4000, 9000 => "Altocumulus cumulogenitus"
  4000, -4000, 9000 => "Cumulonimbus incus"
  4000, -3000, 9000 => "Altocumulus cumulogenitus"
  4000, -3001, 9000 => "Cumulonimbus incus"
}

fn title_when_flat(base: Int, top: Int, temperature: Int) -> Text {
  report_on(top - base, temperature, 20_000, base: base).kind.title
}

test title_when_flat {
  1000, 4000, 0     => "Stratocumulus cumulogenitus"
  1000, 4001, 0     => "Altocumulus cumulogenitus"
  2500, 4000, -4000 => "Stratocumulus cumulogenitus"
  2500, 4001, -4000 => "Altocumulus cumulogenitus"
  1000, 7000, 0     => "Altocumulus cumulogenitus"
  1000, 7001, 0     => "Cumulus congestus"
  3500, 7000, -4000 => "Altocumulus cumulogenitus"
  3500, 7001, -4000 => "Cumulus congestus"
  4500, 7000, 0     => "Altocumulus cumulogenitus"
  4500, 7001, 0     => "Cumulus mediocris"
  4500, 5999, 0     => "Cumulus humilis"
  4500, 6000, 0     => "Altocumulus cumulogenitus"
}

fn spread_label(depth: Int, spread: Int) -> Text { report_on(depth, 0, spread).spread.label() }

// Puffs and towers have a width too, if they're flat.
test spread_label {
  1000, 0    => "None"
  1000, 2    => "Slight"
  1000, 900  => "Slight"
  999, 900   => "0.9 km"
  9000, 8100 => "Slight"
  9000, 8102 => "8.1 km"
}

test "only a cumulonimbus is a storm" {
  kind = each(Kind.all)
  expect Report { ..report_on(9000, 0, 0), kind }.is_storm()
    == kind.title.starts_with("Cumulonimbus")
}

test "each preset grows what its label says, whichever bubbles rise" {
  seed = each(1..=12)
  expect Preset.all.map(preset => kind_in(preset.air(), seed: seed)) == [
    :puffs, :towers, :middle_shelf, :anvil_storm, :anvil_storm, :anvil_storm, :towers, :clear,
    :puffs,
  ]
}

test "the advice for a clear sky and for puffs works" {
  var sample = Air { ..Preset.puffs.air(), ground_humidity: 20 }
  expect kind_in(sample) == :clear
  sample.ground_humidity = 52
  expect kind_in(sample) == :puffs
  sample.set_temperature(2, -5)
  expect kind_in(sample) == :towers
}

test "a storm with nothing to stop it has no anvil, until the air near its top is warmed" {
  var sample = Air {
    ..Preset.thunderhead.air(),
    temperatures: [34, 16, 1, -14, -30, -50, -70, -85, -95],
  }

  // This core is just cooler than the air at 16 km, which stops it. A tropical one isn't.
  expect kind_in(sample) == :anvil_storm
  sample =
    evenly_humid(Air { ..sample, temperatures: [30, 17, 6, -5, -18, -33, -50, -75, -95] }, 78)
  expect kind_in(sample) == :bald_storm
  sample.set_temperature(7, -50)
  expect kind_in(sample) == :anvil_storm
}

test "a winter tower that's icy, but too shallow for a storm, isn't said to stop before it freezes" {
  temperatures: [Degrees; 9] = [0, -18, -27, -35, -45, -55, -55, -55, -55]
  grown =
    grow(Air { temperatures, winds: [0; 9], ground_humidity: 70, humidities_aloft: [70; 8] }, 1)
  kind = Report.of(grown).kind
  expect kind == :towers and grown.plumes[0].flight.peak().temperature < freezing_top
  expect kind.story == "The bubbles climb for kilometers, but stop short of building a storm."
}

test "a storm whose bubbles stall under 16 km isn't said to reach above it" {
  temperatures: [Degrees; 9] = [37, -7, -11, 7, -17, -52, -28, -72, -36]
  grown =
    grow(Air { temperatures, winds: [0; 9], ground_humidity: 90, humidities_aloft: [90; 8] }, 18)
  expect grown.stature == 15_800
  expect Report.of(grown).top is some(top) and 15_000 < top <= 15_800
}

// The meters that a figure such as "3.2 km" stands for.
fn meters_in(figure: Str) -> Int? {
  (whole, some(tenths)) = (try figure.strip_suffix(" km")).cut('.') else return none
  if tenths.size != 1 { return none }
  (try whole.to_int()) * 1000 + (try tenths.to_int()) * 100
}

test "every length up to 200 km is printed as its nearest tenth, and a half goes up" {
  for meters in 0..=200_000 {
    expect meters_in(kilometers(meters)) is some(printed) and printed - 50 <= meters < printed + 50
  }
}

test "600 m of scud reads as just 0.6 km deep, at any height" {
  for base in 0..=15_400 {
    [_, from, _, to, _] = scud_label(Scud { base, top: base + 600, wind: 0 }).split(' ').list()
      else panic("it has five words")
    expect meters_in("{to} km") == meters_in("{from} km").map(it => it + 600)
  }
}
