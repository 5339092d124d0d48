import test_tabs { css, open_tab }
import ../helpers/reading_back { facet }
import ../pack/pack

with test_tabs

test "it starts hidden, and a click, Enter or Space shows it and hides it" {
  way = each("click", "enter", "space")
  tab = open_tab("/?only=q1")
  expect tab.count(css(".scheme")) == 0
  for (is_shown, points) in [(true, 4), (false, 0)] {
    if way == "click" { tab.click("Mark scheme") } else { tab.press_in("Mark scheme", way) }
    expect tab.texts(css(".scheme dd")).size == points
    expect tab.attribute("Mark scheme", "aria-expanded") == "{is_shown}"
  }
}

test "it has each point of the question on show in order, whichever question the table has" {
  set_time_limit(2m)
  tab = open_tab("/?answer=601")
  tab.click("Mark scheme")
  var on_show = pack.question(6)
  for next in pack.questions {
    tab.click(facet("Q{next.number} {next.title}"))
    points = on_show.points
    expect tab.texts(css(".scheme dt"))
      == List.filled_by(points.size, index => "MP{index + 1} {points[index].title}")
    expect tab.texts(css(".scheme dd")) == points.map(point => point.scheme)
    tab.click("Answer {next.number}01")
    on_show = next
  }
}

test "it stays shown through an empty table and a change of layout" {
  tab = open_tab("/?only=q1")
  tab.click("Mark scheme")
  tab.paste("Search", "zebra")
  expect tab.count(css(".scheme")) == 0
  tab.back()
  tab.click("Answer 104")
  tab.resize(390, 800)
  expect tab.texts(css(".scheme dd")).size == 4
}
