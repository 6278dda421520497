import test_tabs { BrowserTab, css }
import ./cloud { grow }
import ./presets { Preset }
import ./report { Report }
import ./testing/dots { humidity_dot }
import ./testing/pixels { cloud_at, outline }
import ./testing/pointer { chart, humidities, mouse_on }
import ./testing/skies {
  cold_noon, desert_day, gray_day, hidden_storm, mackerel_sky, rainy_day, stable_evening,
  stormy_day, trade_winds, tropical_day, wet_day, wet_day_with, windy_noon,
}
import ./testing/steps { open_page, open_still, wait_for_paint }

with test_tabs

test "the caption names and measures the cloud that was ordered" {
  tab = open_page()
  report = Report.of(grow(Preset.thunderhead.air(), 1))
  top = kilometers(report.top else 0)
  expect tab.texts(css("h2")) == ["Cumulonimbus incus"]
  expect tab.texts(css("dt")) == ["Condenses", "Top", "Spread", "Updraft"]
  expect tab.texts(css("dd")) == ["1.3 km", top, "18.9 km", "{report.updraft} km/h"]
  expect tab.name_of(css("#backdrop")) == "Cumulonimbus incus over a plain, at 5:45 pm"
}

test "the example in README.md gives the caption that it shows" {
  tab = open_page(address: "/?sky={stormy_day}_55_55_96_55_55_55_55_55")
  expect tab.texts(css(".caption h2, .caption p, .caption li")) == [
    "Cumulonimbus incus",
    "The bubbles freeze, turn cooler than the air around them, and spread into an anvil.",
    "Altocumulus, 5.7 to 6.3 km",
  ]
  expect tab.texts(css("dd")) == ["1.3 km", "12.5 km", "18.6 km", "122 km/h"]
}

// The name, the top and the spread.
fn caption_on(tab: BrowserTab) -> Text {
  (tab.texts(css("h2")) + tab.texts(css("dd"))[1..3]).join(", ")
}

test "a storm that reaches 16 km cooler than the air has an anvil, all of it in the picture" {
  set_time_limit(2m)
  tab = open_still(address: "/?sky=900_1_78_33_17_6_-5_-18_-33_-50_-66_-78{"_0".repeat(9)}")
  expect caption_on(tab) == "Cumulonimbus incus, 16.0 km, 26.8 km"

  // It overhangs clear sky on both sides of the tower, and there's sky all around it.
  for across in [0.28, 0.75] {
    expect cloud_at(tab, across, 0.13) > 200 and cloud_at(tab, across, 0.3) == 0
  }

  for step in 0..20 {
    share = F64(step) / 20.0
    expect cloud_at(tab, share, 0.01) == 0
    expect cloud_at(tab, 0.01, share * 0.3) == 0 and cloud_at(tab, 0.99, share * 0.3) == 0
  }
}

test "a storm whose core is still warmer than the air at 16 km has no anvil" {
  tab = open_page(address: "/?sky=900_1_78_30_17_6_-5_-18_-33_-50_-75_-95{"_0".repeat(9)}")
  expect caption_on(tab) == "Cumulonimbus calvus, 16.0 km, None"
}

const light_winds = "_0_5_10_15_15_20_20_15_10"

test "a flat tower 9 km high isn't called stratocumulus" {
  tab = open_page(address: "/?sky=1065_18_66_28_12_1_-16_-12_-30_-46_-57_-55{light_winds}")
  expect caption_on(tab) == "Cumulus congestus, 9.2 km, 7.6 km"
}

test "a cloud under a lid is stratocumulus at 3 km, and altocumulus at 5 km" {
  tab = open_page(address: "/?sky=900_1_75_12_-3_8_-6_-20_-36_-52_-55_-55{"_0".repeat(9)}")
  expect caption_on(tab) == "Stratocumulus cumulogenitus, 3.0 km, 3.0 km"
  story = tab.texts(css(".caption p"))
  expect story == ["The bubbles run into a lid of warm air, and flatten out beneath it."]
  tab.click("Under a lid")
  expect caption_on(tab) == "Altocumulus cumulogenitus, 5.2 km, 6.7 km"
  expect tab.texts(css(".caption p")) == story
}

test "a storm that's said to have no anvil has only a slight spread" {
  tab = open_page(address: "/?sky=1065_1_58_30_12_1_-6_-16_-30_-46_-55_-55{light_winds}")
  expect caption_on(tab) == "Cumulonimbus calvus, 9.9 km, Slight"
}

test "of the ready-made skies, only a flat one has its spread measured" {
  tab = open_page()
  spreads = ["Fair puffs", "Towers", "Thunderhead"].map(preset => {
    tab.click(preset)
    tab.texts(css("dd"))[2]
  })

  expect spreads == ["Slight", "Slight", "18.9 km"]
}

test "dry air leaves the sky empty, and the caption says why" {
  set_time_limit(2m)
  tab = open_still()
  tab.click("Fair puffs")
  tab.type("Humidity", "10")
  wait_for_paint(tab)
  expect tab.texts(css("h2")) == ["A clear sky"] and tab.has_text(css(".caption"), "Add moisture")
  expect tab.texts(css("dd"))[..3] == ["4.2 km", "None", "None"]
  expect outline(tab).all(opacity => opacity == 0)
}

test "dry air aloft starves a trade-wind tower, which an old link still grows into a storm" {
  tab = open_page(address: "/?sky={tropical_day}")
  expect caption_on(tab) == "Cumulonimbus incus, 13.7 km, 22.2 km"
  tab.visit("/?sky={trade_winds}")
  expect tab.texts(css("h2")) == ["Cumulus congestus"]
  expect tab.texts(css("dd"))[..2] == ["0.6 km", "5.1 km"]
  expect tab.texts(css(".presets [aria-pressed=true]")) == ["Trade winds"]
}

// The title, and then the layers.
fn names_on(tab: BrowserTab) -> Text { tab.texts(css(".caption h2, .caption li")).join(" | ") }

test "the caption gives each sky its title, and lists its layers" {
  set_time_limit(2m)
  tab = open_page()
  skies: List<(Text, Text)> = [
    (trade_winds, "Cumulus congestus"),
    (mackerel_sky, "Altocumulus | Altocumulus, 5.7 to 6.2 km | Cirrus, 9.9 to 10.2 km"),
    (
      "{stable_evening}_40_60_100_36_100_63_20_20",
      "Altostratus | Altostratus, 5.5 to 6.3 km | Cirrostratus, 9.7 to 10.5 km",
    ),
    ("{stable_evening}_40_60_90_36_90_63_20_20", "A clear sky"),
    (gray_day, "Stratus | Stratus, 0.2 to 2.3 km"),
    (rainy_day, "Nimbostratus | Nimbostratus, 0.2 to 6.3 km"),
    (
      "{cold_noon}_100_90_100_30_30_30_30_30",
      "Nimbostratus | Nimbostratus, 0.2 to 4.0 km | Altostratus, 4.0 to 6.3 km",
    ),
    ("{desert_day}_100_22_22_22_22_22_22_22", "Cumulonimbus incus"),
    ("{desert_day}_100_90_22_22_22_22_22_22", "Cumulonimbus incus | Altostratus, 3.2 to 4.0 km"),
    (cold_noon, "Cumulus humilis"),
    ("{cold_noon}_99_40_30_30_30_30_30_30", "Cumulus humilis | Stratocumulus, 0.2 to 2.3 km"),
  ]
  for (code, names) in skies {
    tab.visit("/?sky={code}")
    expect names_on(tab) == names
  }
}

test "under a layer's title, the sentence is the layer's and the figures are the bubbles'" {
  tab = open_page(address: "/?sky={mackerel_sky}")
  expect tab.texts(css(".presets [aria-pressed=true]")) == ["Mackerel sky"]
  expect tab.has_text(css(".caption p"), "dapples")
    and tab.texts(css("dd"))[1..3] == ["None", "None"]
  expect tab.name_of(css("#backdrop")) == "Altocumulus over a plain, at 7:00 pm"
  tab.visit("/?sky={gray_day}")
  expect tab.texts(css(".presets [aria-pressed=true]")) == ["Gray day"]
  expect tab.has_text(css(".caption p"), "gray sheet") and tab.texts(css("dd"))[1] == "0.8 km"
}

test "a layer that's dragged into the storm outlasts the slider and a reload, but not two Undos" {
  set_time_limit(2m)
  tab = open_page()
  mouse_on(tab, chart).drag([humidity_dot(55, km: 6), humidity_dot(96, km: 6)])
  (names, address) = (names_on(tab), tab.address())
  expect names == "Cumulonimbus incus | Altocumulus, 5.7 to 6.3 km"
  expect tab.texts(css("dd"))[0] == "1.3 km"
  tab.type("Humidity", "70")
  expect humidities(tab) == "70 55 55 96 55 55 55 55 55"
  tab.click("Undo")
  tab.click("Undo")
  expect tab.texts(css(".presets [aria-pressed=true]")) == ["Thunderhead"]
  expect names_on(tab) == "Cumulonimbus incus" and tab.address() == address.replace("_96_", "_55_")
  tab.visit(address)
  expect names_on(tab) == names
}

const wet_names = "Nimbostratus | Pannus, 2.9 to 3.5 km | Nimbostratus, 3.5 to 8.3 km"

test "pannus is listed just before its nimbostratus, and leaves the title and the figures alone" {
  set_time_limit(2m)
  tab = open_page(address: "/?sky={wet_day}")
  expect names_on(tab) == wet_names
  expect tab.texts(css("dd")) == ["0.7 km", "0.8 km", "None", "36 km/h"]
  for winds in ["-20_-35_-50_-60_-70_-80_-70_-50_-30", "0_0_0_0_0_0_0_0_0"] {
    tab.visit("/?sky={wet_day_with(winds)}")
    expect names_on(tab) == wet_names
  }

  tab.visit("/?sky={wet_day.replace("_60_100_", "_94_100_")}")
  expect names_on(tab) == "Nimbostratus | Pannus, 1.1 to 1.7 km | Nimbostratus, 1.7 to 8.3 km"
  tab.visit("/?sky={hidden_storm}")
  expect names_on(tab) == "Cumulonimbus incus | Pannus, 3.1 to 3.7 km | Nimbostratus, 3.7 to 8.3 km"
  expect tab.texts(css("dd")) == ["1.3 km", "12.7 km", "19.5 km", "129 km/h"]
}

test "pannus leaves the list when its sheet is under 3 km deep, and Undo brings it back" {
  set_time_limit(2m)
  tab = open_page(address: "/?sky={wet_day.replace("_100_40_", "_60_40_")}")
  names = "Nimbostratus | Pannus, 2.9 to 3.5 km | Nimbostratus, 3.5 to 6.5 km"
  expect names_on(tab) == names
  tab.press_in("Humidity at 8 km", "left")
  expect tab.texts(css(".caption li")) == ["Altostratus, 3.5 to 6.5 km"]
  tab.click("Undo")
  expect names_on(tab) == names
}

test "no ready-made sky lists pannus" {
  set_time_limit(2m)
  tab = open_page(address: "/?sky={wet_day}")
  expect names_on(tab).contains("Pannus")
  for preset in Preset.all {
    tab.click(preset.label)
    expect not names_on(tab).contains("Pannus")
  }
}

test "a height that's exactly halfway between two tenths of a kilometer goes up" {
  tab = open_page(address: "/?sky={windy_noon}_20_100_100_100_40_30_30_30")
  expect tab.texts(css(".caption li")) == ["Pannus, 3.2 to 3.8 km", "Nimbostratus, 3.8 to 8.3 km"]
  tab.visit("/?sky={windy_noon}_40_53_93_53_40_30_30_30")
  expect tab.texts(css(".caption li")) == ["Altocumulus, 5.9 to 6.2 km"]
}

test "the nine ready-made skies keep their captions" {
  set_time_limit(2m)
  tab = open_page()
  captions = Preset.all.map(preset => {
    tab.click(preset.label)
    "{names_on(tab)} | {tab.texts(css("dd")).join(", ")}"
  })

  expect captions == [
    "Cumulus humilis | 1.3 km, 2.7 km, Slight, 39 km/h",
    "Cumulus congestus | 1.1 km, 7.6 km, Slight, 75 km/h",
    "Altocumulus cumulogenitus | 1.0 km, 5.2 km, 6.7 km, 68 km/h",
    "Cumulonimbus incus | 1.3 km, 12.4 km, 18.9 km, 118 km/h",
    "Cumulonimbus incus | 1.1 km, 11.4 km, 18.0 km, 115 km/h",
    "Cumulonimbus incus | 3.2 km, 12.6 km, 16.5 km, 111 km/h",
    "Cumulus congestus | 0.6 km, 5.1 km, Slight, 50 km/h",
    "Altocumulus | Altocumulus, 5.7 to 6.2 km | Cirrus, 9.9 to 10.2 km | 2.0 km, None, None, 36 km/h",
    "Stratus | Stratus, 0.2 to 2.3 km | 0.2 km, 0.8 km, Slight, 36 km/h",
  ]
}
