import ./presets { Preset }
import ./testing/checksum { Checksum }
import ./testing/skies { evenly_humid }

const stormy = Preset.thunderhead.air()
const heaped_skies = Preset.all.filter(preset => preset != :mackerel)

fn slabs_of(air: Air) -> List<Billow> {
  grow(air, 1).billows().filter(billow => billow.shape == :slab)
}

test "a cloud begins within a stride of the condensation height" {
  sample = each(heaped_skies).air()
  lowest = grow(sample, 1).billows().map(billow => billow.height).min() else panic("it's clear")
  expect 0 <= lowest - sample.condensation_height() < 100
}

test "air that's too dry for any bubble to condense stays clear" {
  expect grow(evenly_humid(Preset.puffs.air(), 10), 1).billows().is_empty()
}

test "a storm spreads near its top, and wider than its tower" {
  anvil = slabs_of(stormy)
  expect anvil.size > 100
  expect anvil.all(slab => 8000 < slab.height < 12_000)
  expect anvil.any(slab => slab.x > 6000)
}

test "nothing spreads while the bubbles stay warmer than the air" {
  unstable = Air { ..stormy, temperatures: [36, 10, -10, -30, -50, -65, -75, -85, -95] }
  escaped = grow(evenly_humid(unstable, 90), 1).plumes.filter(it => it.flight.ending == :escaped)
  expect escaped.size > 0
  expect escaped.all(plume => plume.billows.all(billow => billow.shape == :heap))
}

test "the anvil blows downwind" {
  wind = each(-100, 100)
  anvil = slabs_of(Air { ..stormy, winds: [0, 0, 0, 0, wind, wind, wind, wind, wind] })
  expect anvil.sum(slab => slab.x) / anvil.size * wind.sign() > 2500
}

test "another seed grows another cloud" {
  expect grow(stormy, 1).billows() != grow(stormy, 2).billows()
}

test "any air grows billows that have a size" (sample: Air, seed: Seed) {
  expect grow(sample, seed).billows().all(billow => billow.radius > 0 and billow.rise > 0)
}

test "any air releases 310 bubbles, each large enough to leave heaps" (sample: Air, seed: Seed) {
  bubbles = thermals.release(sample, seed)
  expect bubbles.size == 310 and bubbles.all(bubble => bubble.radius >= 50 and bubble.warmth > 0)
}

test "growth runs evenly from an empty sky until the last billow has swollen" {
  grown = grow(each(heaped_skies).air(), 1)
  dates = grown.billows().map(billow => billow.time)
  expect grown.age_at(0.0) == 0 and dates.all(date => date > 0)
  expect dates.max() == grown.age_at(1.0) - swelling_time
  expect (grown.age_at(0.25) * 4 - grown.age_at(1.0)).abs() <= 2
}

test "when the chart's bubble only just gets through a warm layer, a tower still follows it" {
  capped =
    evenly_humid(Air { ..stormy, temperatures: [39, 24, 4, -8, -27, -37, -54, -50, -55] }, 44)
  expect thermals.strongest_flight(capped).peak().height == 14_400
  expect grow(capped, 1).billows().any(billow => billow.height > 12_000)
}

fn curve_of(flight: Flight) -> List<(Int, Int)> {
  flight.trail.map(reading => (reading.height, reading.temperature))
}

test "the chart's curve is the tower's own, and no bubble goes higher" (sample: Air, seed: Seed) {
  grown = grow(sample, seed)
  expect curve_of(grown.plumes[0].flight) == curve_of(thermals.strongest_flight(sample))
  expect grown.plumes.map(plume => plume.flight.peak().height).max() == grown.stature
}

fn checksum_of(preset: Preset) -> Int {
  var checksum = Checksum {}
  checksum.add_billows(grow(preset.air(), 1).billows())
  checksum.sum
}

// The ready-made skies keep exactly their billows.
test checksum_of {
  :puffs       => 300_896_851
  :towers      => 475_781_656
  :lid         => 812_810_582
  :thunderhead => 905_856_241
  :gale        => 443_811_911
  :desert      => 300_171_895
}
