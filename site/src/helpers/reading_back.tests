// Helpers that read the page as an examiner would.
import test_tabs { BrowserTab, TabStorageArea, css }

// A facet's button, whatever its count is.
pub fn facet(name: Str) -> Text { css(".facet[aria-label^=\"{name},\"]") }

pub fn count_for(tab: BrowserTab, name: Str) -> Text {
  tab.texts(css(".facet[aria-label^=\"{name},\"] .count")).join("")
}

pub fn listed(tab: BrowserTab) -> Text { tab.texts(css("tbody .row-link")).join(" ") }

// The numbers of the rows that are tagged as hers.
pub fn hers(tab: BrowserTab) -> Text { tab.texts(css("tr:has(.mine) .row-link")).join(" ") }

// What the Match column says of one answer.
pub fn match_of(tab: BrowserTab, id: Int) -> Text {
  tab.texts(css("tr:has(#answer-{id}) .likeness")).join("")
}

// The form's verdicts, written as `decide` takes them. It's empty if no form is in view.
pub fn decided(tab: BrowserTab) -> Text {
  List
    .filled_by(tab.count(css(".draft .point")), index => {
      is_given = tab.attribute("Give MP{index + 1}", "aria-pressed") == "true"
      is_withheld = tab.attribute("Withhold MP{index + 1}", "aria-pressed") == "true"
      if is_given { "+" } else if is_withheld { "-" } else { "." }
    })
    .join("")
}

// An icon has no text, so these tell a tick from a cross by the strokes that are drawn.
pub const tick = `path[d="M20 6 9 17l-5-5"]`
pub const cross = `path[d="M18 6 6 18M6 6l12 12"]`

// Every key and value in the browser's storage.
pub fn all_stored(tab: BrowserTab) -> Text { stored_but_for(tab, []) }

pub fn stored_besides_form(tab: BrowserTab) -> Text {
  stored_but_for(tab, ["borderline/form", "borderline/form-holder"])
}

fn stored_but_for(tab: BrowserTab, left_out: [Str]) -> Text {
  var stored = ""
  for area in TabStorageArea.all {
    for key in tab.stored_keys(area) {
      if left_out.has(key) and area is :session | :tab { continue }
      stored.add("{key} {tab.stored(area, key) else ""}\n")
    }
  }

  stored
}
