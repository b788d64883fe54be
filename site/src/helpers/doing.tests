// What a test does with the tools and the buttons.
import test_tabs { BrowserTab, css, role, wait }
import ../controls { Tool }

pub const canvas = css("canvas")

pub fn pick(tab: BrowserTab, tool: Tool) { tab.click(role(:button, tool.label)) }

pub fn start_quick_sweep(tab: BrowserTab) {
  tab.click("Quick")
  tab.click("Measure")
}

// This waits for the sweep's row.
pub fn measure_quickly(tab: BrowserTab) {
  start_quick_sweep(tab)
  wait(11_100ms)
}
