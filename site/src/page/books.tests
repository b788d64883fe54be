import test_tabs { BrowserTab, css, open_tab, wait }
import ../helpers/looking { figures }
import ../specimens { Specimen }

with test_tabs

test "a fresh slab opens fresh books, in which walls turn to heat and the totals agree" {
  tab = open_tab("/")
  tab.click("Hard steel")
  wait(500ms)
  first = Specimen.steel.cut(2).audit()
  expect figures(tab, "put-in") == [first.total(), 0, 0, 0, 0, 0, first.total()]
  released = figures(tab, "found")[0] - first.as_heat
  expect released > 0
  expect figures(tab, "found")[1..] == [first.in_walls - released, 0, first.total()]
  expect tab.is_visible("0 units unaccounted for")
}

test "each tool has its own line in the books, even for the quickest tap" {
  (tool, line) = each(("Magnet", 1), ("Mend", 2), ("Flame", 3), ("Ice", 4))
  tab = open_tab("/")
  tab.click(test_tabs.role(:button, tool))
  tab.point_at(css("canvas"), 300.0, 250.0)
  tab.pointer_down()
  tab.pointer_up()
  wait(200ms)
  put_in = figures(tab, "put-in")
  for other in 1..=5 { expect (put_in[other] != 0) == (other == line) }
  expect put_in[3] >= 0 and put_in[4] <= 0
  expect put_in[..6].sum() == put_in[6] and figures(tab, "found")[..3].sum() == put_in[6]
}

test "each figure has its own label" {
  tab = open_tab("/")
  expect tab.texts(css("#put-in dt"))
    == ["At first", "Magnets", "Flaws", "Flame", "Ice", "Room", "Total"]
  expect tab.texts(css("#found dt")) == ["Heat", "In walls", "In field", "Total"]
}

test "the mean heat is the books' heat, shared among the cells" {
  set_time_limit(2m)
  tab = open_tab("/")
  expect tab.texts(css("#mean-heat")) == ["Mean heat: 1,500 units a cell"]
  tab.click(test_tabs.role(:button, "Flame"))
  tab.press_in(css("canvas"), "space")
  wait(200ms)
  mean = (figures(tab, "found")[0] + 5120) / 10_240
  expect mean > 1505
  expect tab.texts(css("#mean-heat")) == ["Mean heat: {mean.with_commas()} units a cell"]
}
