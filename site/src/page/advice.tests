// What the caption says of a slab that's hot.
import test_tabs { BrowserTab, css, open_tab, role, wait }
import ../helpers/looking { figures }
import ../specimens { Specimen }

with test_tabs

fn caption_of(tab: BrowserTab) -> Text { tab.texts(css("footer p"))[0] }

fn open_with(specimen: Str) -> BrowserTab {
  tab = open_tab("/")
  tab.set_frame_rate(20)
  tab.click(specimen)
  tab
}

fn swing_until_hot(tab: BrowserTab) {
  var coil = -40
  while figures(tab, "found")[0] <= 2700 * 10_240 {
    expect caption_of(tab).starts_with("Drag slowly")
    tab.type("Coil", "{coil}")
    wait(1500ms)
    coil = -coil
  }
}

test "steel that the coil has warmed past 2,700 is said to be easier to demagnetize" {
  set_time_limit(8m)
  tab = open_with("Hard steel")
  swing_until_hot(tab)
  expect caption_of(tab)
    == "The slab is hot, and easier to demagnetize. Press Room heat, ice it, or take a fresh one."
  tab.click(role(:button, "Ice"))
  expect caption_of(tab).starts_with("Hold to take heat away.")
}

// Measures the slab, and returns the figure in that column of its row.
fn measure(tab: BrowserTab, column: Str) -> F64 {
  tab.click("Measure")
  wait(11_100ms)
  cell = tab.texts(css(`.comparison [data-label="` + column + `"]`)).last() else panic("no row")
  cell.replace("%", "").to_float() else panic("that isn't a number")
}

// The slab is about as cool as it can be for the caption to show, so a hotter one does better
// still.
test "whichever figure the caption says that heat lowers, it has fallen by a fifth" {
  set_time_limit(15m)
  specimen = each(Specimen.all)
  tab = open_with(specimen.label)
  tab.click("Quick")
  swing_until_hot(tab)
  caption = caption_of(tab)
  (_, column) = [("remember", "Remanence"), ("demagnetize", "Coercive field")].first_where(
    ((word, _)) => caption.contains(word)
  ) else panic("no figure would bear out these words")
  when_hot = measure(tab, column)
  tab.click("Room heat")
  wait(5100ms)
  expect when_hot < measure(tab, column) * 0.8
}
