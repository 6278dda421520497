import test_tabs { css, wait }
import ./testing/skies { calm_storm, stormy_day }
import ./testing/steps { Change, make, open_page }

with test_tabs

test "a reload keeps the sky" {
  tab = open_page()
  tab.click("Towers")
  tab.type("Hour", "400")
  wait(500ms)
  tab.reload()
  expect tab.texts(css("h2")) == ["Cumulus congestus"] and tab.value("Hour") == "400"
  expect tab.is_disabled("Undo")
}

test "a reload straight after a change keeps that change" {
  tab = open_page()
  tab.click("Towers")
  tab.reload()
  expect tab.texts(css("h2")) == ["Cumulus congestus"]
}

test "the address follows every kind of change at once, however quickly they come" {
  tab = open_page()
  for change in Change.all {
    before = tab.address()
    make(change, tab)
    expect tab.address() != before
  }

  expect tab.address()
    == "/?sky=400_2_70_28_12_1_-6_-16_-30_-46_-55_-55_0_10_10_15_15_20_20_15_10{"_58".repeat(8)}"
}

test "a link that's copied straight after a change has that change" {
  tab = open_page()
  tab.click("Desert storm")
  tab.click("New bubbles")
  tab.click("Copy a link")
  figures = tab.texts(css("dd"))
  expect tab.is_visible("Copied a link to this sky.")
  copied = tab.copied() else ""
  tab.visit("/?{copied.cut('?').1 else ""}")
  expect tab.texts(css("dd")) == figures and figures[0] == "3.2 km"
}

test "going through the hours changes nothing in the link but its time" {
  set_time_limit(2m)
  tab = open_page(address: "/?sky=600_{calm_storm}")
  tab.resize(360, 500)
  figures = tab.texts(css("dd"))
  for time in 30..1440 by 60 {
    tab.type("Hour", "{time}")
    wait(500ms)
    expect tab.address() == "/?sky={time}_{calm_storm}"
    expect tab.texts(css("dd")) == figures and tab.is_disabled("Undo")
  }
}

test "Undo goes back as far as a link's sky, and leaves the hour alone" {
  tab = open_page(address: "/?sky=600_{calm_storm}")
  tab.click("Towers")
  tab.type("Hour", "400")
  tab.click("Undo")
  wait(500ms)
  expect tab.address() == "/?sky=400_{calm_storm}" and tab.is_disabled("Undo")
  tab.click("Redo")
  expect tab.texts(css("h2")) == ["Cumulus congestus"] and tab.value("Hour") == "400"
}

test "a damaged link opens the usual storm, and says so" {
  tab = open_page(address: "/?sky=12_oops")
  expect tab.is_visible("That link is damaged, so here's the usual storm.")
  expect tab.texts(css("h2")) == ["Cumulonimbus incus"]
}

test "a link can have the last minute and the last bubbles, and the first bubbles come next" {
  tab = open_page(address: "/?sky={stormy_day.replace("1065_1_", "1439_9999_")}")
  expect tab.texts(css(".hour p > *")) == ["11:59 pm", "Moonlight"]
  expect tab.texts(css("dd"))[2] == "19.5 km"
  tab.click("New bubbles")
  expect tab.address().starts_with("/?sky=1439_0_") and tab.texts(css("dd"))[2] == "21.2 km"
  tab.click("Undo")
  expect tab.address().starts_with("/?sky=1439_9999_")
}

test "a link is damaged if its bubbles' number is too large, or has a leading zero" {
  start = each("1065_10000_", "1065_01_")
  tab = open_page(address: "/?sky={stormy_day.replace("1065_1_", start)}")
  expect tab.is_visible("That link is damaged, so here's the usual storm.")
}

test "only a change of weather is a step, and a ready-made sky keeps the hour and the bubbles" {
  tab = open_page()
  tab.click("Thunderhead")
  expect tab.is_disabled("Undo")
  for button in ["Towers", "Undo"] { tab.click(button) }
  tab.type("Hour", "720")
  expect tab.is_enabled("Redo")
  tab.click("New bubbles")
  expect tab.is_disabled("Redo")
  tab.click("Gray day")
  expect tab.address().starts_with("/?sky=720_2_90_")
}
