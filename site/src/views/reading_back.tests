// Helpers that read the page as an examiner would.
import test_tabs { BrowserTab, css }

// A facet's button, whatever its count is.
pub fn facet(name: Str) -> Text { css(".facet[aria-label^=\"{name},\"]") }

pub fn listed(tab: BrowserTab) -> Text { tab.texts(css("tbody .row-link")).join(" ") }

// An icon has no text, so these tell a tick from a cross by the strokes that are drawn.
pub const tick = `path[d="M20 6 9 17l-5-5"]`
pub const cross = `path[d="M18 6 6 18M6 6l12 12"]`
