import ./presets { Preset }
import ./thermals { strongest_flight }

test "in the ready-made skies, Condensation is on the left, but for the cold one" {
  preset = each(Preset.all)
  sample = preset.air()
  expect condensation_label(sample, strongest_flight(sample).ending).at.x
    == if preset == :gray { 146.75 } else { 57.25 }
}

test "there's room for Condensation at every base, though the air zigzags from end to end" {
  set_time_limit(2m)
  ending = each(Ending.escaped, Ending.stalled(0))
  var sample = Preset.puffs.air()
  for step in 0..=60 {
    for level in 0..level_count {
      sample.set_temperature(
        level,
        if level % 2 == 0 { air.coldest(level) + step } else { air.warmest(level) - step },
      )
    }

    for humidity in 10..=90 {
      sample.ground_humidity = humidity
      label = condensation_label(sample, ending)
      word = label.area()
      expect plot_left < word.left and word.right < plot_right and word.bottom < y_of(0)
      expect not label.touches_a_temperature(sample, ending)
    }
  }
}
