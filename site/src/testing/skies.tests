// The skies that the tests share.
import ../air { Air, GroundHumidity }
import ../link { read_code }

const noon_winds = "20_35_50_60_70_80_70_50_30"

// Old links' codes, to which a test can add the eight humidities aloft.
pub const tropical_day = "900_1_75_26_14_8_-4_-18_-33_-49_-64_-75_-25_-25_-10_0_10_20_30_30_10"
pub const stable_evening = "1140_1_35_18_10_0_-13_-27_-42_-54_-56_-56_5_15_25_40_55_70_70_50_30"
pub const cold_noon = "720_1_90_2_3_-8_-21_-35_-50_-58_-58_-58_5_5_5_5_5_5_5_5_5"
pub const stormy_day = "1065_1_55_30_14_1_-12_-26_-41_-48_-48_-50_-10_0_10_20_30_45_55_40_25"
pub const desert_day = "1065_1_22_41_21_3_-11_-25_-40_-52_-52_-54_5_5_0_0_-5_-5_-10_-5_0"
pub const windy_noon = "720_1_70_12_12_2_-10_-24_-40_-54_-56_-56_{noon_winds}"

// All of a link's code but its time.
pub const calm_storm =
  "3_55_30_14_1_-12_-26_-41_-48_-48_-50_0_0_0_0_0_0_0_0_5_60_50_96_40_30_20_15_10"

pub const trade_winds = "{tropical_day}_40_15_15_15_15_15_15_15"
pub const mackerel_sky = "{stable_evening}_40_60_96_36_93_63_20_20"
pub const gray_day = "{cold_noon}_100_40_30_30_30_30_30_30"
pub const rainy_day = "{cold_noon}_100_91_100_30_30_30_30_30"

// Two skies with scud. The second has a storm's tower going up through it.
pub const wet_day = wet_day_with(noon_winds)
pub const hidden_storm = "{stormy_day}_55_96_96_96_55_55_55_55"

pub fn wet_day_with(winds: Str) -> Text {
  "{windy_noon.replace(noon_winds, winds)}_60_100_100_100_40_30_30_30"
}

// The same air, with one humidity at every height.
pub fn evenly_humid(air: Air, humidity: GroundHumidity) -> Air {
  Air { ..air, ground_humidity: humidity, humidities_aloft: [humidity; 8] }
}

pub fn air_of(code: Str) -> Air { (read_code(code) else panic("it's a good link")).0.air }
