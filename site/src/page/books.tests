import test_tabs { css, open_tab, wait }
import ../controls { Tool }
import ../helpers/doing { canvas, pick }
import ../helpers/reading { Found, PutIn, found, mean_heat, put_in }
import ../specimens { Specimen }

with test_tabs

test "a fresh slab opens fresh books, in which walls turn to heat and the totals agree" {
  tab = open_tab("/")
  tab.click("Hard steel")
  wait(500ms)
  first = Specimen.steel.cut(2).audit()
  expect put_in(tab) == PutIn { at_first: first.total(), total: first.total() }
  heat = found(tab).heat
  released = heat - first.as_heat
  expect released > 0
  expect found(tab)
    == Found { heat, in_walls: first.in_walls - released, in_field: 0, total: first.total() }
  expect tab.is_visible("0 units unaccounted for")
}

test "each tool has its own line in the books, even for the quickest tap" {
  (tool, line) = each((Tool.magnet, "Magnets"), (:mend, "Flaws"), (:flame, "Flame"), (:ice, "Ice"))
  tab = open_tab("/")
  pick(tab, tool)
  tab.point_at(canvas, 300.0, 250.0)
  tab.pointer_down()
  tab.pointer_up()
  wait(200ms)
  (given, counted) = (put_in(tab), found(tab))
  expect given.lines_used() == [line] and given.flame >= 0 and given.ice <= 0
  expect given.at_first + given.magnets + given.flaws + given.flame + given.ice + given.room
    == given.total
  expect counted.heat + counted.in_walls + counted.in_field == given.total
}

// The tests' helpers name the lines by this order, and leave out the commas.
test "each figure has its own label, and commas" {
  tab = open_tab("/")
  expect tab.texts(css("#put-in dt"))
    == ["At first", "Magnets", "Flaws", "Flame", "Ice", "Room", "Total"]
  expect tab.texts(css("#found dt")) == ["Heat", "In walls", "In field", "Total"]
  tab.click("Lodestone")
  expect tab.texts(css("#put-in dd")) == ["15,609,380", "0", "0", "0", "0", "0", "15,609,380"]
}

test "the mean heat is the books' heat, shared among the cells" {
  set_time_limit(2m)
  tab = open_tab("/")
  expect tab.texts(css("#mean-heat")) == ["Mean heat: 1,500 units a cell"]
  pick(tab, :flame)
  tab.press_in(canvas, "space")
  wait(200ms)
  mean = mean_heat(tab).round().to_int() else panic("not a number")
  expect mean > 1505
  expect tab.texts(css("#mean-heat")) == ["Mean heat: {mean.with_commas()} units a cell"]
}
