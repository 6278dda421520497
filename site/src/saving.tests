import test_tabs { BrowserTab, TestFile, becomes_true, css, open_blank_tab, wait }
import ./testing/pixels { outline }
import ./testing/skies { calm_storm, desert_day, stable_evening, stormy_day, wet_day_with }
import ./testing/steps { Change, make, open_page, wait_for_paint }

with test_tabs

fn wait_for_files(tab: BrowserTab, count: Int) -> List<TestFile> {
  expect becomes_true(20s, () => tab.downloads().size >= count)
  tab.downloads()
}

fn save_and_wait(tab: BrowserTab) -> TestFile {
  count = tab.downloads().size
  tab.click("Save the picture")
  wait_for_files(tab, count + 1)[count]
}

// Comparing the files themselves would print a megabyte on a failure.
fn is_same_file(a: TestFile, b: TestFile) -> Bool { a.name == b.name and a.body == b.body }

test "saving waits for the finished picture, and gives one file of its size" {
  tab = open_page()
  tab.click("Towers")
  tab.double_click("Save the picture")
  _ = wait_for_files(tab, 1)
  expect tab.attribute(css(".picture"), "aria-busy") == "false"
  wait(1s)
  [saved] = tab.downloads() else panic("there should be one file")
  expect saved.name == "Cumulus congestus.png"
  expect saved.body[1..4] == "PNG".bytes and saved.body.be32(16) == 896
  expect saved.body.size > 100_000
}

test "a saved picture has the cloud in it, since it changes when only the cloud does" {
  set_time_limit(2m)
  tab = open_page()
  sizes = ["Towers", "New bubbles", "Undo"].map(button => {
    tab.click(button)
    save_and_wait(tab).body.size
  })

  expect (sizes[0] - sizes[1]).abs() > 1000
  expect sizes[0] == sizes[2]
}

test "a saved picture has its layers, and is named for the sky's title" {
  set_time_limit(2m)
  tab = open_page(address: "/?sky={stable_evening}")
  clear = save_and_wait(tab)
  tab.click("Mackerel sky")
  dappled = save_and_wait(tab)
  expect tab.downloads().size == 2
  expect clear.name == "A clear sky.png" and dappled.name == "Altocumulus.png"
  expect dappled.body.size > clear.body.size + 100_000
}

test "a saved picture has the scud, since it changes with a wind that nothing else feels" {
  set_time_limit(3m)

  // The wind at 4 km is above the heaps and the rain. Under altostratus, it changes nothing.
  (at_8_km, has_scud) = each((60, true), (59, false))
  tab = open_page()
  for wind in [50, -120] {
    sky = wet_day_with("20_35_{wind}_60_70_80_70_50_30")
    tab.visit("/?sky={sky.replace("_100_40_", "_{at_8_km}_40_")}")
    _ = save_and_wait(tab)
  }

  [steady, turned] = tab.downloads() else panic("there should be two files")
  expect (steady.body != turned.body) == has_scud
}

fn save_growing_desert_storm(tab: BrowserTab) {
  tab.set_reduced_motion(false)
  tab.set_frame_rate(2)
  tab.click("Desert storm")
  wait(3s)
  tab.click("Save the picture")
}

test "a storm that's saved as it grows is in the file, though the sky has changed since" {
  set_time_limit(6m)
  tab = open_page(address: "/?sky={desert_day}")
  storm = save_and_wait(tab)
  tab.click("Thunderhead")
  save_growing_desert_storm(tab)
  (next, title) = each(
    ("Fair puffs", "Cumulus humilis"),
    ("New bubbles", "Cumulonimbus incus"),
    ("Undo", "Cumulonimbus incus"),
    ("Hour", "Cumulonimbus incus"),
  )
  if next == "Hour" { tab.type("Hour", "0") } else { tab.click(next) }
  saved = wait_for_files(tab, 2)[1]
  expect saved.name == "Cumulonimbus incus.png"
  expect is_same_file(saved, storm) and tab.texts(css("h2")) == [title]
}

test "saving the puffs while the storm is still being saved gives a file of each" {
  set_time_limit(3m)
  tab = open_page()
  save_growing_desert_storm(tab)
  tab.click("Fair puffs")
  tab.click("Save the picture")
  [storm, puffs] = wait_for_files(tab, 2) else panic("there are two")
  expect storm.name == "Cumulonimbus incus.png" and puffs.name == "Cumulus humilis.png"
  expect is_same_file(puffs, save_and_wait(tab))
  tab.click("Undo")
  expect is_same_file(storm, save_and_wait(tab))
}

test "the page says that it's saving until the last file has come, and no longer" {
  set_time_limit(2m)
  tab = open_page()
  tab.resize(700, 500)
  for preset in ["Towers", "Fair puffs"] {
    tab.click(preset)
    expect tab.is_visible("Saving the picture…") == (preset == "Fair puffs")
    tab.click("Save the picture")
  }

  expect becomes_true(20s, () => not tab.is_visible("Saving the picture…"))
  expect tab.downloads().size == 2
}

type Meddling = change(Change) | trails | replay | resize

// Everything that can be done to the picture.
fn meddle(meddling: Meddling, tab: BrowserTab) {
  match meddling {
    :change(change) => make(change, tab)
    :trails => tab.click("Show the trails")
    :replay => tab.click("Watch it grow")
    :resize => tab.resize(760, 820)
  }
}

// A small picture, of a sky with something to undo and to redo, that has yet to be painted.
fn open_unpainted() -> BrowserTab {
  tab = open_page(address: "/?sky=600_{calm_storm}")
  tab.resize(360, 1200)
  for button in ["Gale aloft", "Gray day", "Undo"] { tab.click(button) }

  tab
}

test "whatever is done after Save, and however soon, the file is the same and the change is kept" {
  set_time_limit(10m)
  undisturbed = save_and_wait(open_unpainted())
  meddlings = Change.all.map(change => Meddling.change(change)) + [:trails, :replay, :resize]

  // The tabs share one list of files.
  for i, meddling in meddlings {
    tab = open_unpainted()
    tab.click("Save the picture")
    wait(15ms * (i % 5))
    expect tab.downloads().size == i + 1
    meddle(meddling, tab)
    expect is_same_file(wait_for_files(tab, i + 2)[i + 1], undisturbed)

    // The page ends up just as it would have with no Save.
    unsaved = open_unpainted()
    meddle(meddling, unsaved)
    for each_tab in [tab, unsaved] { wait_for_paint(each_tab) }
    expect tab.address() == unsaved.address() and outline(tab) == outline(unsaved)
    for each_tab in [tab, unsaved] { each_tab.close() }
  }
}

test "a double click gives one file, even if the picture is ready at once" {
  set_time_limit(2m)
  tab = open_page()
  tab.resize(700, 500)
  wait_for_paint(tab)
  tab.double_click("Save the picture")
  wait(2s)
  expect tab.downloads().size == 1
}

test "the trails are saved just while they're shown, and are no part of the address or of Undo" {
  set_time_limit(2m)
  tab = open_page(address: "/?sky={stormy_day}")
  address = tab.address()
  plain = save_and_wait(tab)
  for shows_trails in [true, false] {
    tab.click("Show the trails")
    expect is_same_file(save_and_wait(tab), plain) != shows_trails
    expect tab.address() == address and tab.is_disabled("Undo")
  }
}

test "a picture that's saved during a flash of lightning is the same as one between flashes" {
  set_time_limit(3m)
  tab = open_blank_tab()
  tab.set_frame_rate(4)
  tab.visit("/?sky={stormy_day.replace("1065_", "0_")}")
  wait_for_paint(tab)
  expect tab.count(css(".striking")) == 0
  between = save_and_wait(tab)
  expect becomes_true(10s, () => tab.count(css(".striking")) == 1)
  expect is_same_file(save_and_wait(tab), between) and tab.count(css(".striking")) == 1
}

test "a saved picture has the screen's own pixels, up to 1.8 million of them" {
  set_time_limit(3m)
  (pixel_ratio, width, height) = each((1.0, 896, 744), (2.0, 1472, 1222))
  tab = open_blank_tab()
  tab.set_reduced_motion(true)
  tab.resize(1280, 800, pixel_ratio: pixel_ratio)
  tab.visit("/?sky={stormy_day}")
  png = save_and_wait(tab).body
  expect png.be32(16) == u32(width) and png.be32(20) == u32(height)
}
