import test_tabs { BrowserTab, css, open_tab, wait }
import ../helpers/devices { open_window }
import ../helpers/filling_in { decide, explain, mark }
import ../helpers/reading_back { listed }

with test_tabs

test "the form warns beside a point as soon as it's decided, and opens the answers that it names" {
  tab = open_tab("/?only=q1.mark-4")
  mark(tab, "80 N", "...+")
  tab.type("MP4 slip", "Wrong unit")
  expect tab.texts(css("[aria-label=\"MP4 Unit\"] .out-of-step"))
    == ["Out of step. The senior team withheld it in 114 115 118"]
  tab.click(css(".out-of-step button", text: "115"))
  expect tab.texts(css(".open h3")) == ["Answer 115"] and tab.count(css(".out-of-step")) == 0
  tab.press("enter")
  tab.type("MP4 slip", each("Missing unit", "No slip"))
  expect tab.count(css(".out-of-step")) == 0
}

fn keep_two_that_disagree() -> BrowserTab {
  tab = open_tab("/?only=out-of-step")
  for points in ["++++", "+++-"] {
    expect listed(tab) == ""
    mark(tab, "J or W", points)
    explain(tab, "MP4", "Contradiction", "Two.")
    tab.click("Keep")
  }

  tab
}

test "where the senior team has no ruling, two of hers are out of step with each other" {
  set_time_limit(2m)
  tab = keep_two_that_disagree()
  warning = css(".open li:nth-child(4) .out-of-step")
  expect listed(tab) == "9001 9002" and tab.is_visible("Out of step, 2 answers")
  expect tab.texts(warning) == ["Out of step. You gave it in 9001 Mine"]
  tab.click(css(".out-of-step button"))
  expect tab.texts(warning) == ["Out of step. You withheld it in 9002 Mine"]
}

test "an edit isn't compared with its own old ruling, and brings both answers into step" {
  set_time_limit(2m)
  tab = keep_two_that_disagree()
  tab.click("Edit")
  expect tab.texts(css(".out-of-step button")) == ["9001 Mine"]
  tab.click("Give MP4")
  expect tab.count(css(".out-of-step")) == 0 and listed(tab) == "9001 9002"
  tab.click("Keep")
  expect listed(tab) == ""
}

test "deleting one of the two brings the other into step" {
  set_time_limit(2m)
  tab = keep_two_that_disagree()
  tab.click("Delete 9002")
  tab.click("Delete")
  expect listed(tab) == "" and tab.is_visible("Out of step, 0 answers")
}

fn open_form(width: Int, height: Int) -> BrowserTab {
  tab = open_window("/?only=q1.mark-4", width, height, has_touch: width < 1000)
  tab.click("Mark this answer")
  tab
}

// The warnings that can be read without scrolling, which are in the bar with Keep, and not cut off.
fn warnings_in_view(tab: BrowserTab) -> List<Text> {
  wait(1s)
  warning = css(".actions .warning")
  if tab.count(warning) == 0 { return [] }
  (box, keep) = (tab.bounding_box(warning), tab.bounding_box("Keep"))
  pane = tab.bounding_box(css(":has(> .marking)"))
  is_in_view = pane.y <= box.y
    and box.y + box.height <= keep.y
    and keep.y + keep.height <= pane.y + pane.height
  if is_in_view { tab.texts(warning) } else { [] }
}

test "she can read that she's out of step as she's about to keep, and after a reload" {
  set_time_limit(3m)
  (width, height) = each((1440, 900), (1366, 680), (390, 800))
  tab = open_form(width, height)
  decide(tab, "++++")
  explain(tab, "MP4", "Wrong unit", "Only a scribble.")
  expect warnings_in_view(tab) == ["Out of step on MP4."]
  tab.reload()
  expect warnings_in_view(tab) == ["Out of step on MP4."]
  tab.type("MP3 slip", "Arithmetic")
  expect warnings_in_view(tab) == ["Out of step on MP3 and MP4."]
  decide(tab, "..--")
  expect tab.count(css(".warning, .out-of-step")) == 0
}

// The points that have a note beside them.
fn noted_points(tab: BrowserTab) -> List<Text> {
  tab.texts(css(".point:has(.out-of-step) > b")).map(title => Text(title[..3]))
}

test "wherever the form is scrolled to, the warning by Keep names just the points with a note" {
  set_time_limit(5m)
  (width, height) = each((1000, 520), (320, 568), (740, 360))
  tab = open_form(width, height)
  tab.click("Keep")  // Its refusal takes up room in the bar too.
  slips = ["Wrong value used", "Unit conversion", "Arithmetic", "Wrong unit"]
  for index, slip in slips { tab.type("MP{index + 1} slip", slip) }
  var most_noted = 0
  for points in ["+", ".++", "...+", "-.-"] {
    decide(tab, points)
    noted = noted_points(tab)
    most_noted = max(most_noted, noted.size)
    for distance in [-2000.0, 200.0, 2000.0] {
      tab.scroll_by(css(":has(> .marking)"), 0.0, distance)
      warning = warnings_in_view(tab).join("")
      expect noted
        == List.filled_by(4, index => "MP{index + 1}").filter(code => warning.contains(code))
    }
  }

  expect most_noted == 4
}
