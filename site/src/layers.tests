import ./testing/skies { air_of, cold_noon, desert_day, mackerel_sky, stable_evening, tropical_day }

fn layers_of(old_code: Str, humidities: Str) -> Text {
  layers = layers_in(air_of("{old_code}_{humidities}"))
  layers.map(it => "{it.genus.name} {it.base}-{it.top} {it.cover}").join(", ")
}

// Each layer's name, its base and top in meters, and its tenths of the sky.
test layers_of {
  tropical_day, "40_15_15_15_15_15_15_15"     => ""
  stable_evening, "40_60_96_36_93_63_20_20"   => "altocumulus 5667-6200 6, cirrus 9895-10200 3"
  stable_evening, "40_60_100_36_100_63_20_20" => "altostratus 5500-6313 10, cirrostratus 9688-10541 10"
  stable_evening, "40_60_90_36_90_63_20_20"   => ""
  stable_evening, "40_60_96_84_93_63_20_20"   => "altocumulus 5667-7000 6, cirrus 9333-10200 3"
  stable_evening, "40_60_96_85_93_63_20_20"   => "cirrus 5667-7091 6, cirrus 9250-10200 3"
  stable_evening, "40_60_96_36_93_63_20_100"  => "altocumulus 5667-6200 6, cirrus 9895-10200 3, cirrostratus 15750-16000 10"
  cold_noon, "100_40_30_30_30_30_30_30"       => "stratus 183-2333 10"
  cold_noon, "100_91_100_30_30_30_30_30"      => "nimbostratus 183-6286 10"
  cold_noon, "100_90_100_30_30_30_30_30"      => "nimbostratus 183-4000 10, altostratus 4000-6286 10"
  desert_day, "100_22_22_22_22_22_22_22"      => ""
  desert_day, "100_90_22_22_22_22_22_22"      => "altostratus 3240-4000 10"
}

test "a low layer has gaps until it's 3 km deep, and then closes them" {
  expect layers_of(cold_noon, "93_87_30_30_30_30_30_30") == "stratocumulus 183-3000 3"
  expect layers_of(cold_noon, "93_88_30_30_30_30_30_30") == "nimbostratus 183-3200 10"
}

test "a layer has the wind of its own height" {
  expect layers_in(air_of(mackerel_sky)).map(layer => layer.wind) == [39, 70]
}

fn names_of(base: Int, top: Int) -> Text {
  [false, true].map(is_whole => genus_of(top - base, base, top, is_whole).name).join(" ")
}

// Each pair of rows lies on the two sides of an edge.
test names_of {
  500, 3499  => "stratocumulus stratus"
  500, 3500  => "nimbostratus nimbostratus"
  3999, 9000 => "nimbostratus nimbostratus"
  4000, 9000 => "cirrus cirrostratus"
  4000, 7001 => "cirrus cirrostratus"
  4000, 7000 => "altocumulus altostratus"
  1500, 4001 => "altocumulus altostratus"
  1500, 4000 => "stratocumulus stratus"
  1999, 2500 => "stratocumulus stratus"
  2000, 2500 => "altocumulus altostratus"
}
