// Helpers that read the page as an examiner would.
import test_tabs { BrowserTab, css }

// A facet's button, whatever its count is.
pub fn facet(name: Str) -> Text { css(".facet[aria-label^=\"{name},\"]") }

pub fn listed(tab: BrowserTab) -> Text { tab.texts(css("tbody .row-link")).join(" ") }
