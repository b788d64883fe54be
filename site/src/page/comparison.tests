import test_tabs { BoundingBox, BrowserTab, css, wait }
import ../controls { Controls }
import ../helpers/doing { ice_down_to, measure_quickly }
import ../helpers/opening { open_page }
import ../helpers/reading { caption_of, mean_heat, number_in, percent_magnetized, put_in }
import ../hysteresis { Loop }
import ../lesson
import ../results { Results }
import ../specimens { Specimen }
import ../sweep { Measurement, Rig }

with test_tabs

const loops = css(".plot .measured")

fn rows_of(tab: BrowserTab) -> List<Text> { tab.texts(css(".comparison tbody tr")) }

// Places count from 1.
fn cells_of(tab: BrowserTab, place: Int) -> List<Text> {
  tab.texts(css(".comparison tbody tr:nth-of-type({place}) > [data-label]"))[..9]
}

fn loop_at(place: Int) -> Text { css(".plot polyline.measured:nth-of-type({place})") }

// A loop's points, as the coil and the reading, by the numbers on the axes.
fn points_of(tab: BrowserTab, place: Int) -> List<(F64, F64)> {
  points = tab.attribute(loop_at(place), "points") else panic("a loop has points")
  points.words().list().map(point => {
    (x, y) = point.cut(',')
    ((number_in(x) - 145.0) / 3.2, (110.0 - number_in(y else "")) / 90.0)
  })
}

fn area_of(points: [(F64, F64)]) -> F64 {
  List.filled_by(160, k => (points[k].0 - points[k + 1].0) * points[k].1).sum()
}

fn color_of(tab: BrowserTab, target: Str) -> Text {
  style = tab.attribute(target, "style") else panic("it has no color")
  style.cut(':').1 else panic("it has no color")
}

// Each row, with its loop's color and points.
fn all_shown(tab: BrowserTab) -> List<(Text, Text, List<(F64, F64)>)> {
  rows = rows_of(tab)
  expect tab.count(loops) == rows.size
  List.filled_by(rows.size, k => (rows[k], color_of(tab, loop_at(k + 1)), points_of(tab, k + 1)))
}

fn expect_loops_in_their_rows_colors(tab: BrowserTab, count: Int) {
  expect tab.count(loops) == count and rows_of(tab).size == count
  colors = List.filled_by(count, k => color_of(tab, loop_at(k + 1)))
  expect colors == List.filled_by(count, k => color_of(tab, css("tr:nth-of-type({k + 1}) .ink")))
  expect Set.of(colors).size == count
}

// No step comes between taking a slab and measuring it, so the page's sweep can be run again here.
fn rehearse(specimen: Specimen, seed: u32) -> Measurement {
  var rig = Rig(specimen, seed)
  rig.start_sweep(:slow)
  loop {
    if rig.step_sweep(Controls {}) is :finished(found) { return found }
  }
}

test "three specimens get three rows and three loops, and pure iron's is the narrowest" {
  set_time_limit(15m)
  tab = open_page()
  expect tab.count(css(".comparison")) == 0 and tab.count(loops) == 0
  for k, specimen in Specimen.all {
    tab.click(specimen.label)
    tab.click("Measure")
    always(() => tab.is_visible("0 units unaccounted for"), () => wait(35_100ms))
    expect_loops_in_their_rows_colors(tab, k + 1)
  }

  expect tab.texts(css(".comparison thead th"))[..9] == [
    "Loop", "Specimen", "Speed", "Flaws", "Mean heat", "Remanence", "Coercive field", "Work",
    "Heat gained",
  ]
  expect rows_of(tab) == [
    "1 Pure iron Slow 0% 1,563 96% 9.0 348,673 349,193",
    "2 Lodestone Slow 10% 1,555 89% 18.0 562,310 562,850",
    "3 Hard steel Slow 23% 1,546 89% 23.0 613,799 613,339",
  ]

  expect area_of(points_of(tab, 1)) < area_of(points_of(tab, 2)) < area_of(points_of(tab, 3))
  expect tab.value("Coil") == "0"
  expect tab.texts(css(".meanings b")) == ["Remanence", "Coercive field", "Work"]

  curve = rehearse(:lodestone, 3).curve
  expect curve.leads[..80].sum() - curve.leads[80..160].sum() == 562_310
  for k, (coil, reading) in points_of(tab, 2) {
    expect (coil - F64((k - 80).abs() - 40)).abs() < 0.001
    expect (reading - F64(curve.leads[k]) / F64(curve.iron)).abs() < 0.001
  }
}

test "iced steel's row says that it didn't reverse, and still has its loop" {
  set_time_limit(10m)
  tab = open_page()
  tab.click("Hard steel")
  tab.type("Coil", "40")
  wait(3s)
  ice_down_to(tab, 700)
  measure_quickly(tab)
  cells = cells_of(tab, 1)
  expect cells[..3] == ["1", "Hard steel", "Quick"]
  expect cells[5..7] == ["didn't reverse", "didn't reverse"]
  expect number_in(cells[7]) > 0.0 and number_in(cells[8]) > 0.0
  expect points_of(tab, 1).size == 161 and points_of(tab, 1).all(point => point.1 > 0.0)
}

// The remanence and the coercive field in the row of a loop of 100 cells.
fn reversal_shown(leads: List<Int>) -> (Text, Text) {
  var kept = Results()
  kept.add(Measurement {
    specimen: :lodestone,
    speed: :slow,
    flaws: 0,
    mean_heat: 0,
    work: 0,
    heat_gained: 0,
    curve: Loop { iron: 100, leads },
  })

  line = Line(kept.rows[0])
  (line.remanence, line.coercive_field)
}

test "a loop that lacks a crossing is partly reversed only if it has been on both sides of zero" {
  (start, turn, afterward, end, words) = each(
    (94, 20, -30, 52, "partly reversed"),
    (94, -30, -30, -10, "partly reversed"),
    (94, 20, 8, 52, "didn't reverse"),
    (94, 20, 0, 52, "didn't reverse"),
    (94, 0, 0, 52, "didn't reverse"),
    (-5, -90, -90, -10, "didn't reverse"),
  )

  leads = List.filled(60, start)
    + List.filled(21, turn)
    + List.filled(60, afterward)
    + List.filled(20, end)
  expect reversal_shown(leads) == (words, words)
}

fn is_in_window(box: BoundingBox) -> Bool {
  box.x >= 0.0 and box.y >= 0.0 and box.x + box.width <= 1280.0 and box.y + box.height <= 720.0
}

fn expect_six_rows_to_fit(tab: BrowserTab) {
  tab.resize(1280, 720)
  boxes =
    tab.bounding_boxes(css("canvas, footer, .plot, .sweeper, .books, table, .meanings, .about"))
  expect boxes.size == 8 and tab.bounding_box(css("canvas")).height > 320.0
  for k, box in boxes {
    expect is_in_window(box) and not boxes[..k].any(other => other.overlaps(box))
  }

  for (width, height) in [(320, 640), (390, 800), (769, 1000), (844, 390), (1081, 720)] {
    tab.resize(width, height)
    expect not tab.overflows_horizontally(css("html, main, aside, .comparison, .data-table"))
    expect tab.bounding_box(css("canvas")).height > 200.0
  }
}

test "the table keeps six rows that fit, and a removed one takes its loop with it" {
  set_time_limit(20m)
  tab = open_page()
  for _ in 0..7 { measure_quickly(tab) }
  expect tab.texts(css(".ink")) == ["2", "3", "4", "5", "6", "7"]
  var older = all_shown(tab)
  older.remove(2)

  // This doesn't end the sweep.
  tab.click("Measure")
  wait(5s)
  tab.click("Remove row 4")
  expect all_shown(tab) == older
  wait(6100ms)
  expect tab.texts(css(".ink")) == ["2", "3", "5", "6", "7", "8"] and all_shown(tab)[..5] == older
  expect_loops_in_their_rows_colors(tab, 6)
  expect_six_rows_to_fit(tab)
}

test "six rows of an iced lodestone say that it partly reversed, and they fit" {
  set_time_limit(20m)
  tab = open_page()
  for place in 1..=6 {
    ice_down_to(tab, 860)
    measure_quickly(tab)
    readings = points_of(tab, place).map(point => point.1)
    expect readings.any(reading => reading > 0.0) and readings.any(reading => reading < 0.0)
    expect cells_of(tab, place)[5..7] == ["partly reversed", "partly reversed"]
  }

  expect_six_rows_to_fit(tab)
}

test "rows can be removed from the keyboard, and don't outlast a reload" {
  set_time_limit(10m)
  tab = open_page()
  for _ in 0..2 { measure_quickly(tab) }
  tab.press_in("Remove row 1", "enter")
  expect tab.is_focused(css(".comparison .data-table")) and tab.texts(css(".ink")) == ["2"]
  tab.press_in("Remove row 2", "space")
  expect tab.count(loops) == 0 and tab.has_text(css(".comparison"), "No loops are kept")
  measure_quickly(tab)
  expect tab.texts(css(".ink")) == ["3"]
  tab.reload()
  expect tab.count(css(".ink")) == 0 and tab.count(loops) == 0
}

test "the lesson hides the loops and leaves the rows, until Measure stops it" {
  set_time_limit(10m)
  tab = open_page()
  tab.click("Pure iron")
  measure_quickly(tab)
  older = all_shown(tab)
  tab.click("Measure")
  wait(5s)
  tab.click("Show me")
  expect tab.count(loops) == 0 and rows_of(tab) == [older[0].0]
  expect tab.attribute(css(".plot .faded"), "points")?.words().list().size == 1
  opening = put_in(tab).at_first

  wait(5s)
  expect caption_of(tab).contains("A stroke turns") and put_in(tab).magnets > 10_000
  tab.click("Measure")
  expect tab.is_visible("Show me") and all_shown(tab) == older
  wait(11_100ms)
  expect put_in(tab).at_first == opening
  cells = cells_of(tab, 2)
  expect cells[..3] == ["2", "Lodestone", "Quick"] and all_shown(tab)[..1] == older

  // The plot is drawn to about five cells, at each of 160 points. sweep.tests has this exactly.
  iron = lesson.specimen.cut(lesson.seed).cells.count(cell => cell.matter == :iron)
  expect (area_of(points_of(tab, 2)) * F64(iron) - number_in(cells[7])).abs() < 800.0
}

test "room heat lets a slab be measured again at the same temperature, and leaves it a magnet" {
  set_time_limit(10m)
  tab = open_page()
  tab.click("Lodestone")
  measure_quickly(tab)
  first = cells_of(tab, 1)
  wait(1s)
  expect 1600 <= mean_heat(tab) <= 1680
  tab.click("Room heat")
  wait(10s)
  expect 1490 <= mean_heat(tab) <= 1510
  expect percent_magnetized(tab) >= 45 and tab.has_text(css(".plot p"), "% to the east")

  measure_quickly(tab)
  second = cells_of(tab, 2)
  expect cells_of(tab, 1) == first and second[3] == first[3]
  expect 1500.0 <= number_in(second[4]) <= 1530.0
}
