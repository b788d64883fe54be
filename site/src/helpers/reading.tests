// What a test reads from the page's words and figures.
import test_tabs { BrowserTab, css }

// This takes a figure as the page writes it, with any commas or percent sign.
pub fn number_in(figure: Str) -> F64 {
  figure.replace(",", "").replace("%", "").to_float() else panic("that isn't a number")
}

fn figures_in(tab: BrowserTab, list: Str) -> List<Int> {
  tab.texts(css("{list} dd")).map(text => text.replace(",", "").to_int() else panic("not a number"))
}

// The books' "Energy put in".
pub data PutIn {
  at_first: Int,
  magnets: Int = 0,
  flaws: Int = 0,
  flame: Int = 0,
  ice: Int = 0,
  room: Int = 0,
  total: Int,
}

pub fn put_in(tab: BrowserTab) -> PutIn {
  [at_first, magnets, flaws, flame, ice, room, total] =
    figures_in(tab, "#put-in") else panic("there are seven lines")
  PutIn { at_first, magnets, flaws, flame, ice, room, total }
}

// The labels of the lines between "At first" and "Total" that aren't 0.
pub fn PutIn.lines_used(self) -> List<Text> {
  [("Magnets", @magnets), ("Flaws", @flaws), ("Flame", @flame), ("Ice", @ice), ("Room", @room)]
    .filter(((_, units)) => units != 0)
    .map(((label, _)) => label)
}

// The books' "Energy found".
pub data Found { heat: Int, in_walls: Int, in_field: Int, total: Int }

pub fn found(tab: BrowserTab) -> Found {
  [heat, in_walls, in_field, total] = figures_in(tab, "#found") else panic("there are four lines")
  Found { heat, in_walls, in_field, total }
}

// It isn't rounded, so a limit on it is exact.
pub fn mean_heat(tab: BrowserTab) -> F64 { F64(found(tab).heat) / 10_240.0 }

pub fn caption_of(tab: BrowserTab) -> Text { tab.texts(css("#caption"))[0] }

pub fn coil_of(tab: BrowserTab) -> Int { tab.value("Coil").to_int() else panic("not a number") }

pub const nothing_kept = "The sweep was stopped, and nothing was kept."

// The figure under the plot, whichever heading it names.
pub fn percent_magnetized(tab: BrowserTab) -> Int {
  words = tab.texts(css(".plot p"))[0]
  if words == "As many cells point east as west" { return 0 }
  words.strip_prefix("Magnetized ")?.cut('%').0.to_int() else panic("that isn't a figure")
}

pub fn tool_in_hand(tab: BrowserTab) -> Text {
  [label] = tab.texts(css("footer .segmented [aria-pressed=true]")) else panic("one tool is lit")
  label
}
