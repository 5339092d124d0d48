import test_tabs { BrowserTab, css, open_blank_tab, open_tab, wait }
import ../helpers/filling_in { keep }
import ../helpers/small_answers { marked }
import ../rules/saving { write_answer }

with test_tabs

test "a row has the answer's question, mark, points, words and slips" {
  tab = open_tab("/")
  expect tab.count(css("tbody tr")) == 112
  expect tab.texts(css("tbody td"))[..6] == [
    "101",
    "Q1 Heating water",
    "3/4",
    "1 2 3 4",
    "Δθ = 100 − 20 = 80; E = 1.5 × 4200 × 80; E = 504 000",
    "Missing unit",
  ]
}

test "the table sorts by mark" {
  tab = open_tab("/")
  tab.click(css("th button", text: "Mark"))
  expect tab.texts(css("tbody .mark"))[0] == "0/4"
  tab.click(css("th button", text: "Mark"))
  expect tab.texts(css("tbody .mark"))[0] == "5/5"
}

test "choosing a slip lists how it was treated each time" {
  tab = open_tab("/?only=q6.conversion")
  expect tab.texts(css(".treatment")) == [
    "MP3 given. 2.25 h follows from their 8. The wrong conversion after it is ignored.",
    "MP3 withheld. Their division gives 2 h 15 min, and 2.25 h is never seen.",
  ]

  tab.visit("/?only=q1.missing_unit")
  expect tab.texts(css("th")).last()
    == "Missing unit: cost a point in 4, let through in 1 (senior team’s rows only)"
  tab.visit("/?only=q1.missing_unit.arithmetic")
  expect tab.texts(css(".treatment b")) == ["MP3 withheld."]
}

test "the table sorts by question" {
  tab = open_tab("/?only=contradiction")
  for _ in 0..2 { tab.click(css("th button", text: "Question")) }
  expect tab.texts(css("tbody .row-link"))[..2] == ["415", "319"]
}

test "a row shows which points were given, and which slips cost one" {
  tab = open_tab("/?answer=110")
  row = "tr:has([aria-current])"
  expect tab.texts(css("{row} .pip.given")) == ["2", "3"]
  expect tab.texts(css("{row} .slip.costly")) == ["Missing unit", "Wrong value used"]
  expect tab.texts(css("{row} .slip:not(.costly)")) == ["Error carried forward"]
}

test "every row has its words, just the points that were given, and their number as its mark" {
  set_time_limit(2m)
  number = pack.questions[each(0..pack.questions.size)].number
  tab = open_tab("/?only=q{number}")
  for answer in pack.answers.filter(answer => answer.question == number) {
    row = "tr:has(#answer-{answer.id})"
    var given = List<Text>(), withheld = List<Text>()
    for index, ruling in answer.rulings {
      if ruling.is_given { given.push("{index + 1}") } else { withheld.push("{index + 1}") }
    }

    expect tab.texts(css("{row} .pip.given[aria-label$=given]")) == given
    expect tab.texts(css("{row} .pip:not(.given)[aria-label$=withheld]")) == withheld
    expect tab.texts(css("{row} .words")).join("") == answer.words().replace("\n", "; ")
    expect tab.texts(css("{row} .mark")) == ["{given.size}/{pack.question(number).points.size}"]
  }
}

fn open_with_hers(count: Int, address: Str, width: Int) -> BrowserTab {
  tab = open_blank_tab()
  for id in 9001..9001 + count {
    answer = marked(id, "++++", words: "E = 504 000 J ".repeat(1 + id % 9))
    tab.store(:local, "borderline/answer/{id}", write_answer(answer))
  }

  tab.resize(width, 800)
  tab.visit(address)
  tab
}

fn is_in_view(tab: BrowserTab, id: Int) -> Bool {
  wait(1s)
  (table, words) = (tab.bounding_box(css("#answers")), tab.bounding_box(css("#words-{id}")))
  words.y >= table.y and words.y + words.height <= table.y + table.height
}

test "with 500 of hers, few rows are drawn, but a link, the keys and Keep still reach theirs" {
  set_time_limit(3m)
  tab = open_with_hers(500, "/?answer=9250", 1400)
  expect is_in_view(tab, 9250) and tab.count(css("tbody .row-link")) < 100
  expect tab.texts(css(".total")) == ["612 of 612 answers"]
  tab.scroll_by(css("#answers"), 0.0, -9000.0)
  wait(1s)
  tab.press("j")
  expect is_in_view(tab, 9251) and tab.is_focused("Answer 9251")
  keep(tab, "one more")
  expect is_in_view(tab, 9501)
}

test "with 500 of hers, the table scrolls to its last row" {
  set_time_limit(3m)
  tab = open_with_hers(500, "/", each(390, 1400))
  for _ in 0..3 {
    tab.scroll_by(css("#answers"), 0.0, 90_000.0)
    wait(1s)
  }

  expect is_in_view(tab, 9500)
}

test "the table follows her past 200 answers, and has every row again once she deletes hers" {
  set_time_limit(3m)
  tab = open_with_hers(88, "/", 1400)
  expect tab.count(css("tbody .row-link")) == 200
  keep(tab, "one more")
  expect is_in_view(tab, 9089)
  tab.click("Delete all")
  tab.click("Delete")
  expect tab.count(css("tbody tr")) == 112
}
