// The ways that a test opens the page, where `open_tab` won't do.
import test_tabs { BrowserTab, open_blank_tab, open_tab }

// A long wait is quicker with fewer frames. Below 15 a second, the world falls behind the clock.
pub fn open_page(frame_rate: Int = 20) -> BrowserTab {
  tab = open_tab("/")
  tab.set_frame_rate(frame_rate)
  tab
}

pub fn open_touch_screen(width: Int, height: Int) -> BrowserTab {
  tab = open_blank_tab()
  tab.add_touch_screen()
  tab.resize(width, height)
  tab.set_frame_rate(20)
  tab.visit("/")
  tab
}

// A test that draws many frames is quicker in this window.
pub const narrow = (320, 1400)

// The GPU is drawn in software, so the tab draws only when a test is about to look.
pub fn open_with_gpu(window: (Int, Int) = (1000, 560)) -> BrowserTab {
  tab = open_blank_tab()
  tab.add_gpu()
  tab.resize(window.0, window.1)
  tab.set_frame_rate(15)
  tab.visit("/")
  tab.set_gpu_drawing(false)
  tab
}
