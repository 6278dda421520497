import ./presets { Preset }
import ./testing/skies { air_of, hidden_storm, rainy_day, wet_day, wet_day_with }

fn scud_of(code: Str) -> Text {
  scud_in(air_of(code)).map(it => "{it.base}-{it.top} in {it.wind}") else "none"
}

// The scud's base and top in meters, and its wind.
test scud_of {
  wet_day                                 => "2900-3500 in 44"
  wet_day.replace("_60_100_", "_94_100_") => "1067-1667 in 30"
  wet_day.replace("_100_40_", "_60_40_")  => "2900-3500 in 44"
  wet_day.replace("_100_40_", "_59_40_")  => "none"
  wet_day_with("-20_-35_-50_-60_-70_-80_-70_-50_-30") => "2900-3500 in -44"
  wet_day_with("0_0_0_0_0_0_0_0_0")       => "2900-3500 in 0"
  hidden_storm                            => "3107-3707 in 7"
}

test "no ready-made sky has scud" { expect scud_in(each(Preset.all).air()) is none }

test "scud stops at the condensation height, and takes the wind halfway up what's left" {
  wetter = air_of(wet_day.replace("_70_12_12_", "_50_12_12_").replace("_60_100_", "_100_100_"))
  expect wetter.condensation_height() == 1263
  expect scud_in(wetter) == some(Scud { base: 1263, top: 1600, wind: 30 })
}

test "a sheet that starts at the condensation height leaves no room for scud" {
  expect scud_of(rainy_day) == "none"
  expect scud_of(rainy_day.replace("_1_90_", "_1_89_").replace("_100_91_", "_98_91_"))
    == "202-222 in 5"
}
