// What the caption says of a slab that's hot.
import test_tabs { BrowserTab, css, open_tab, role, wait }
import ../looking { figures }

with test_tabs

fn caption_of(tab: BrowserTab) -> Text { tab.texts(css("footer p"))[0] }

fn open_with(specimen: Str) -> BrowserTab {
  tab = open_tab("/")
  tab.set_frame_rate(20)
  tab.click(specimen)
  tab
}

fn swing_until_hot(tab: BrowserTab) {
  var coil = -40
  while figures(tab, "found")[0] <= 2700 * 10_240 {
    expect caption_of(tab).starts_with("Drag slowly")
    tab.type("Coil", "{coil}")
    wait(1500ms)
    coil = -coil
  }
}

test "steel that the coil has warmed past 2,700 is said to be easier to demagnetize" {
  set_time_limit(8m)
  tab = open_with("Hard steel")
  swing_until_hot(tab)
  expect caption_of(tab)
    == "The slab is hot, and easier to demagnetize. Press Room heat, ice it, or take a fresh one."
  tab.click(role(:button, "Ice"))
  expect caption_of(tab).starts_with("Hold to take heat away.")
}
