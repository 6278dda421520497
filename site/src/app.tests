import test_tabs { BrowserTab, css, open_tab, wait }
import ./cloud { grow }
import ./report { Report }
import ./testing/skies { trade_winds, tropical_day }
import ./testing/steps { cloud_at, open_page, open_still, outline, wait_for_paint }

with test_tabs

test "the hour colors the sky and the land" {
  tab = open_tab("/")
  wait(100ms)
  expect tab.texts(css(".hour p > *")) == ["5:45 pm", "Afternoon"]
  expect tab.color_at(css("#backdrop"), 500.0, 5.0).b > 160
  expect tab.color_at(css("#backdrop"), 250.0, 640.0).g > 60
  expect tab.color_at(css("#foreground"), 20.0, 720.0).g > 55
  tab.type("Hour", "60")
  wait(100ms)
  expect tab.texts(css(".hour p > *")) == ["1:00 am", "Moonlight"]
  expect tab.color_at(css("#backdrop"), 500.0, 5.0).b < 40
  expect tab.color_at(css("#backdrop"), 250.0, 640.0).g < 50
  expect tab.color_at(css("#foreground"), 20.0, 720.0).g < 40
}

test "the page opens on a tower of cloud, and a preset grows another" {
  set_time_limit(2m)
  tab = open_still()
  expect cloud_at(tab, 0.45, 0.5) == 255 and cloud_at(tab, 0.02, 0.02) == 0
  storm = outline(tab)
  tab.click("Fair puffs")
  wait_for_paint(tab)
  expect tab.texts(css(".presets [aria-pressed=true]")) == ["Fair puffs"]
  expect outline(tab) != storm
}

test "the hour recolors the cloud, and leaves its outline exactly as it was" {
  set_time_limit(2m)
  tab = open_still()
  (before, by_day) = (outline(tab), tab.color_at(css("#cloud"), 420.0, 400.0))
  tab.type("Hour", "1210")
  wait_for_paint(tab)
  expect outline(tab) == before
  expect tab.color_at(css("#cloud"), 420.0, 400.0).r < by_day.r - 40
}

test "a change that's taken back while it's being painted leaves the first picture" {
  set_time_limit(2m)
  tab = open_still()
  before = outline(tab)
  tab.click("Fair puffs")
  wait(60ms)
  tab.click("Thunderhead")
  wait_for_paint(tab)
  expect outline(tab) == before
}

test "the caption names and measures the cloud that was ordered" {
  tab = open_page()
  survey = Report.of(grow(Preset.thunderhead.air(), 1))
  top = kilometers(survey.top else 0)
  expect tab.texts(css("h2")) == ["Cumulonimbus incus"]
  expect tab.texts(css("dt")) == ["Condenses", "Top", "Spread", "Updraft"]
  expect tab.texts(css("dd")) == ["1.3 km", top, "18.9 km", "{survey.updraft} km/h"]
  expect tab.name_of(css("#backdrop")) == "Cumulonimbus incus over a plain, at 5:45 pm"
}

// The name, the top and the spread.
fn caption_on(tab: BrowserTab) -> Text {
  (tab.texts(css("h2")) + tab.texts(css("dd"))[1..3]).join(", ")
}

test "a storm that reaches 16 km cooler than the air has an anvil, all of it in the picture" {
  set_time_limit(2m)
  tab = open_still(address: "/?sky=900_1_78_33_17_6_-5_-18_-33_-50_-66_-78{"_0".repeat(9)}")
  expect caption_on(tab) == "Cumulonimbus incus, 16.0 km, 26.8 km"

  // It overhangs clear sky on both sides of the tower, and there's sky all around it.
  for across in [0.28, 0.75] {
    expect cloud_at(tab, across, 0.13) > 200 and cloud_at(tab, across, 0.3) == 0
  }

  for step in 0..20 {
    share = F64(step) / 20.0
    expect cloud_at(tab, share, 0.01) == 0
    expect cloud_at(tab, 0.01, share * 0.3) == 0 and cloud_at(tab, 0.99, share * 0.3) == 0
  }
}

test "a storm whose core is still warmer than the air at 16 km has no anvil" {
  tab = open_page(address: "/?sky=900_1_78_30_17_6_-5_-18_-33_-50_-75_-95{"_0".repeat(9)}")
  expect caption_on(tab) == "Cumulonimbus calvus, 16.0 km, None"
}

const light_winds = "_0_5_10_15_15_20_20_15_10"

test "a flat tower 9 km high isn't called stratocumulus" {
  tab = open_page(address: "/?sky=1065_18_66_28_12_1_-16_-12_-30_-46_-57_-55{light_winds}")
  expect caption_on(tab) == "Cumulus congestus, 9.2 km, 7.6 km"
}

test "a cloud under a lid is stratocumulus at 3 km, and altocumulus at 5 km" {
  tab = open_page(address: "/?sky=900_1_75_12_-3_8_-6_-20_-36_-52_-55_-55{"_0".repeat(9)}")
  expect caption_on(tab) == "Stratocumulus cumulogenitus, 3.0 km, 3.0 km"
  story = tab.texts(css(".caption p"))
  expect story == ["The bubbles run into a lid of warm air, and flatten out beneath it."]
  tab.click("Under a lid")
  expect caption_on(tab) == "Altocumulus cumulogenitus, 5.2 km, 6.7 km"
  expect tab.texts(css(".caption p")) == story
}

test "a storm that's said to have no anvil has only a slight spread" {
  tab = open_page(address: "/?sky=1065_1_58_30_12_1_-6_-16_-30_-46_-55_-55{light_winds}")
  expect caption_on(tab) == "Cumulonimbus calvus, 9.9 km, Slight"
}

test "of the ready-made skies, only a flat one has its spread measured" {
  tab = open_page()
  spreads = ["Fair puffs", "Towers", "Thunderhead"].map(preset => {
    tab.click(preset)
    tab.texts(css("dd"))[2]
  })

  expect spreads == ["Slight", "Slight", "18.9 km"]
}

test "dry air leaves the sky empty, and the caption says why" {
  set_time_limit(2m)
  tab = open_still()
  tab.click("Fair puffs")
  tab.type("Humidity", "10")
  wait_for_paint(tab)
  expect tab.texts(css("h2")) == ["A clear sky"] and tab.has_text(css(".caption"), "Add moisture")
  expect tab.texts(css("dd"))[..3] == ["4.2 km", "None", "None"]
  expect outline(tab).all(opacity => opacity == 0)
}

test "dry air aloft starves a trade-wind tower, which an old link still grows into a storm" {
  tab = open_page(address: "/?sky={tropical_day}")
  expect caption_on(tab) == "Cumulonimbus incus, 13.7 km, 22.2 km"
  tab.visit("/?sky={trade_winds}")
  expect tab.texts(css("h2")) == ["Cumulus congestus"]
  expect tab.texts(css("dd"))[..2] == ["0.6 km", "5.1 km"]
  expect tab.texts(css(".presets [aria-pressed=true]")) == ["Trade winds"]
}

test "on a phone the painting stays in view while the controls are used" {
  tab = open_page()
  (width, height) = each((360, 740), (740, 360))
  tab.resize(width, height)
  tab.click("New bubbles")
  wait_for_paint(tab)
  frame = tab.bounding_box(css(".picture"))
  expect frame.y == 0.0 and frame.width >= 360.0 and frame.height > 250.0
  expect cloud_at(tab, 0.45, 0.6) == 255
  expect not tab.overflows_horizontally(css("html, .desk"))
}

test "in a short window, tabbing to the humidity brings it out from behind the buttons" {
  tab = open_page()
  tab.resize(1280, 560)
  tab.press_in("Wind at 16 km", "tab")
  expect tab.is_focused("Humidity")
  expect not tab.bounding_box(css("#humidity")).overlaps(tab.bounding_box(css(".tools")))
}

test "each control is in sight when Tab reaches it, at any height of window" {
  set_time_limit(3m)
  tab = open_page()
  for height in 300..=620 by 40 {
    tab.resize(700, height)
    tab.press_in("Hour", "tab")
    buttons = tab.bounding_box(css(".tools"))
    while not tab.is_focused("New bubbles") {
      control = tab.bounding_box(css(":focus"))
      expect 0.0 <= control.y + control.height / 2.0 <= buttons.y
      tab.press("tab")
    }
  }
}

test "the page survives being used at random" {
  set_time_limit(3m)
  tab = open_page()
  tab.resize(700, 500)
  tab.set_frame_rate(4)
  tab.run_random_steps(30)
}
