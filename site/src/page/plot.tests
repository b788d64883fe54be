import shading { vec2 }
import test_tabs { BrowserTab, css, open_tab, wait }
import ../helpers/doing { stroke }
import ../helpers/opening { open_page }
import ../readings { Reading }
import ../rules/cell { Cell, Heading }
import ../rules/lattice { site_count }
import ../rules/slab { Slab }

expect describe(Response { field: 0.0, magnetization: 0.004 }) == "As many cells point east as west"
expect describe(Response { field: 0.0, magnetization: -0.426 }) == "Magnetized 43% to the west"

// The slab repeats the pattern, so each of its ten cells is a tenth of the slab.
test "the caption names the heading that leads its opposite most" (pattern: [Heading; 10]) {
  cells = List.filled_by(site_count, site => Cell { heading: pattern[site % 10] })
  slab = Slab(cells, List.filled(site_count, 0), 1)
  leads = Heading.all.map(
    heading => (heading, pattern.sum(other => 10 * Int(other.x * heading.x + other.y * heading.y)))
  )

  most = leads.map(lead => lead.1).max() else panic("there are four headings")
  caption = describe(Reading(slab).response)
  if most == 0 {
    expect caption == "As many cells point east as west"
  } else {
    expect leads.any(((heading, lead)) => {
      lead == most and caption == "Magnetized {most}% to the {heading.name}"
    })
  }
}

fn dot(tab: BrowserTab, coordinate: Str) -> F64 {
  tab.attribute(css(".plot circle"), coordinate)?.to_float() else panic("the plot has no dot")
}

test "both axes are numbered, on the grid's lines" with test_tabs {
  tab = open_tab("/")
  expect tab.texts(css(".plot .across")) == ["-40", "-20", "0", "20", "40"]
  expect tab.texts(css(".plot .up")) == ["100%", "50%", "0%", "-50%", "-100%"]
  for (label, x) in [("-40", 17.0), ("0", 145.0), ("20", 209.0)] {
    expect tab.attribute(css(".plot .across", text: label), "x")?.to_float() == x
  }

  for (label, y) in [("100%", 20.0), ("0%", 110.0), ("-50%", 155.0)] {
    expect tab.attribute(css(".plot .up", text: label), "y")?.to_float() == y
  }
}

test "with the coil off again, the slab remembers which way it last pulled" with test_tabs {
  set_time_limit(2m)
  tab = open_page(frame_rate: 15)
  for (coil, side, sign) in [("40", "east", 1.0), ("-40", "west", -1.0)] {
    tab.type("Coil", coil)
    wait(3s)
    expect dot(tab, "cx") == 145.0 + sign * 128.0
    tab.click("Coil off")
    wait(1s)
    expect dot(tab, "cx") == 145.0
    expect (110.0 - dot(tab, "cy")) * sign > 70.0
    expect tab.has_text(css(".plot p"), "% to the {side}")
  }

  path = tab.attribute(css(".plot .faded"), "points") else ""
  expect path.contains(" 273.0,") and path.contains(" 17.0,")
  expect tab.is_visible("0 units unaccounted for")

  tab.click("Pure iron")
  expect not (tab.attribute(css(".plot .faded"), "points") else "").contains(" 273.0,")
}

test "a slab that's stroked southward all over is said to be magnetized that way" with test_tabs {
  set_time_limit(4m)
  tab = open_page(frame_rate: 15)
  for x in 8..128 by 16 {
    stroke(tab, vec2(F32(x), -5), vec2(F32(x), 85))
    tab.pointer_up()
  }

  expect tab.has_text(css(".plot p"), "% to the south")
}
