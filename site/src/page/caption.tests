import test_tabs { BrowserTab, css, open_tab, wait }
import ../helpers/doing { flame_up_to, measure_quickly, pick }
import ../helpers/opening { open_page }
import ../helpers/reading { caption_of, mean_heat, number_in }
import ../specimens { Specimen }

with test_tabs

test "the magnet's hint says to drag slowly" {
  tab = open_tab("/")
  expect caption_of(tab).starts_with("Drag slowly")
}

fn swing_until_hot(tab: BrowserTab) {
  var coil = -40
  while mean_heat(tab) <= 2700 {
    expect caption_of(tab).starts_with("Drag slowly")
    tab.type("Coil", "{coil}")
    wait(1500ms)
    coil = -coil
  }
}

test "steel that the coil has warmed past 2,700 is said to be easier to demagnetize" {
  set_time_limit(8m)
  tab = open_page()
  tab.click("Hard steel")
  swing_until_hot(tab)
  expect caption_of(tab)
    == "The slab is hot, and easier to demagnetize. Press Room heat, ice it, or take a fresh one."
  pick(tab, :ice)
  expect caption_of(tab).starts_with("Hold to take heat away.")
}

fn measure_coercive_field(tab: BrowserTab) -> F64 {
  measure_quickly(tab)
  cell = tab.texts(css(`.comparison [data-label="Coercive field"]`)).last() else panic("no row")
  number_in(cell)
}

// The slab is about as cool as it can be for the caption to show, so a hotter one does better
// still.
test "a slab that's said to be easier to demagnetize has lost a fifth of its coercive field" {
  set_time_limit(15m)
  specimen = each(Specimen.all)
  tab = open_page()
  tab.click(specimen.label)
  swing_until_hot(tab)
  expect caption_of(tab).contains("easier to demagnetize")
  when_hot = measure_coercive_field(tab)
  tab.click("Room heat")
  wait(5100ms)
  expect when_hot < measure_coercive_field(tab) * 0.8
}

test "a sweep and the room each have the caption before a hot slab does" {
  set_time_limit(8m)
  tab = open_page()
  flame_up_to(tab, 3500)
  expect caption_of(tab).starts_with("The slab is hot")
  tab.click("Measure")
  wait(1s)
  expect caption_of(tab) == "Measuring. First the coil holds at 40, to pull the cells east."
  tab.click("Stop measuring")
  expect caption_of(tab).starts_with("The slab is hot")
  tab.click("Room heat")
  expect caption_of(tab).starts_with("The room is trading heat") and mean_heat(tab) > 2700
}
