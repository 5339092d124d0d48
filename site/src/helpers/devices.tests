// Helpers for a page that's on a phone, or in a window of some other size.
import test_tabs { BrowserTab, css, open_blank_tab, wait }

// The page loads at this size. A touch screen moves the test to Chromium.
pub fn open_window(address: Str, width: Int, height: Int, has_touch: Bool = false) -> BrowserTab {
  tab = open_blank_tab()
  if has_touch { tab.add_touch_screen() }
  tab.resize(width, height)
  tab.visit(address)
  tab
}

pub fn open_phone(address: Str, has_touch: Bool = false) -> BrowserTab {
  open_window(address, 390, 800, has_touch: has_touch)
}

// Taps the target, and expects whatever that brings up to fit the screen.
pub fn touch(tab: BrowserTab, target: Str) {
  tab.tap(target)
  wait(1s)
  expect not tab.overflows_horizontally(css("html, .contents, .marking, .out-of-step"))
}
