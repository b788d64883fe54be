// What a test does with the tools and the buttons.
import test_tabs { BrowserTab, css, role }
import ../controls { Tool }

pub const canvas = css("canvas")

pub fn pick(tab: BrowserTab, tool: Tool) { tab.click(role(:button, tool.label)) }
