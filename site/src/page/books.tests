import test_tabs { BrowserTab, css, open_tab, wait }
import ../specimens { Specimen }

with test_tabs

fn figures(tab: BrowserTab, list: Str) -> List<Int> {
  tab.texts(css("#{list} dd"))
    .map(text => text.replace(",", "").to_int() else panic("not a number"))
}

test "a fresh slab opens fresh books, in which walls turn to heat and the totals agree" {
  tab = open_tab("/")
  tab.click("Hard steel")
  wait(500ms)
  first = Specimen.steel.cut(2).audit()
  expect figures(tab, "put-in") == [first.total(), 0, 0, 0, 0, first.total()]
  released = figures(tab, "found")[0] - first.as_heat
  expect released > 0
  expect figures(tab, "found")[1..] == [first.in_walls - released, 0, first.total()]
  expect tab.is_visible("0 units unaccounted for")
}
