import test_tabs { BrowserTab, css, open_tab, role }
import ./views/filling_in { all_stored, decide, explain, keep, mark, typed_answer, words_field }
import ./views/reading_back { facet, listed }

with test_tabs

fn hers(tab: BrowserTab) -> Text { tab.texts(css("tr:has(.mine) .row-link")).join(" ") }

test "Keep says all that's amiss, and saves nothing until it's put right" {
  tab = open_tab("/?only=q1")
  mark(tab, "= ?", "+.+-")
  tab.paste("MP1 reason", "a".repeat(301))
  tab.click("Keep")
  expect tab.texts(role(:alert)) == [
    "Not kept. The words need a letter or a digit. MP1’s reason has more than 300 characters. "
      + "MP2 is undecided. MP4 needs a reason.",
  ]

  tab.paste(words_field, "a".repeat(998))
  tab.type("MP1 reason", "")
  tab.type("MP4 reason", "None.")
  decide(tab, ".+")
  tab.click("Keep")
  expect tab.texts(role(:alert)) == ["Not kept. The words have more than 1,000 characters."]
  expect tab.value(words_field).size == 1001 and all_stored(tab) == ""
}

test "Keep clears the typed answer and opens the kept one, which outlasts a reload" {
  tab = open_tab("/?only=q1")
  tab.paste(typed_answer, "[1 80] <b>J</b> 504,000")
  keep(tab, "")
  expect tab.value(typed_answer) == "" and tab.address() == "/?answer=9001&only=q1"
  expect tab.count(css(".marking, #back-to-form")) == 0

  tab.reload()
  expect hers(tab) == "9001" and tab.texts(css(".open h3")) == ["Answer 9001 Mine"]
  expect tab.texts(css("#words-9001, .open .script")) == List.filled(2, "[1 80] <b>J</b> 504,000")
  expect tab.count(css(".open .script :is(b, sup, .phrase)")) == 0
}

test "Match, sorting and the keys treat her answer like any other" {
  tab = open_tab("/?only=q1.mark-4")
  keep(tab, "half a megajoule")
  tab.press("k")
  tab.press("j")
  expect tab.is_focused("Answer 9001")
  tab.press("left")
  expect tab.texts(css(".open .mark")) == ["3/4"]
  tab.click(css("th button", text: "Answer"))
  expect listed(tab) == "9001 116 112 108 105 102"
  tab.paste(typed_answer, "a megajoule")
  expect listed(tab).starts_with("9001 102") and tab.texts(css(".likeness"))[0] == "66%"
}

test "two tabs that mark at once get different numbers, and see each other's" {
  set_time_limit(2m)
  (first, second) = (open_tab("/?only=q1"), open_tab("/?only=q1"))
  mark(first, "one", "++++")
  mark(second, "two", "++++")
  second.click("Keep")
  expect hers(first) == "9001" and first.value(words_field) == "one"
  first.click("Keep")
  for tab in [first, second] {
    expect hers(tab) == "9001 9002" and tab.texts(css("tr:has(.mine) .words")) == ["two", "one"]
  }
}

test "a tab that hasn't heard of another's answer doesn't take its number" {
  tab = open_tab("/?only=q1")
  keep(tab, "one")
  tab.store(:local, key_of(9002), tab.stored(:local, key_of(9001)), is_heard: false)
  keep(tab, "two")
  expect tab.texts(css("tr:has(.mine) .words")) == ["one", "one", "two"]
}

test "with the storage full, it says so, adds no row and leaves the form to try again" {
  tab = open_tab("/?only=q1")
  tab.set_storage_full(true)
  keep(tab, "one")
  expect tab.has_text(role(:alert), "wasn’t saved") and hers(tab) == ""
  tab.set_storage_full(false)
  tab.click("Keep")
  expect hers(tab) == "9001" and tab.texts(css(".open .script")) == ["one"]
}

test "Senior team and Me divide the rows between them, and each replaces the other" {
  tab = open_tab("/?only=q1.mark-4")
  keep(tab, "one")
  tab.click("Me, 1 answer")
  expect listed(tab) == "9001" and tab.texts(css(".total")) == ["1 of 113 answers"]
  tab.click("Senior team, 5 answers")
  expect listed(tab) == "102 105 108 112 116"
}

test "a perfect neighbor of hers changes no sample's comparison, and no slip's totals" {
  tab = open_tab("/?only=q1.arithmetic&answer=104")
  theirs = css(".sheets, th:last-child")
  before = tab.texts(theirs)
  mark(tab, "Δθ = 100 − 20 = 80; E = 1.5 × 4200 × 80; E = 50 400", "+++-")
  explain(tab, "MP3", "Arithmetic", "Near.")
  explain(tab, "MP4", "Missing unit", "None.")
  tab.click("Keep")
  tab.click("Answer 104")
  expect listed(tab) == "104 118 119 9001"
  expect tab.texts(theirs) == before and tab.count(css(".dot")) == 20
}
