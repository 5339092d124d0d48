import test_tabs { BrowserTab, css, open_tab }
import ../helpers/reading_back { cross, tick }

with test_tabs

// The indexes of the points whose rulings match the selector.
fn points_in(tab: BrowserTab, rulings: Str) -> List<Int> {
  tab.texts(css("{rulings} .point b")).map(title => {
    (title.cut(' ').0.strip_prefix("MP")?.to_int() else panic("not a point's title")) - 1
  })
}

// The page keeps a long number on one line, with spaces that don't break.
fn words_in(tab: BrowserTab, selector: Str) -> List<Text> {
  tab.texts(css(selector)).map(text => text.replace("\u{a0}", " "))
}

fn points_of(answer: Answer) -> List<Int> { List.filled_by(answer.rulings.size, index => index) }

fn neighbor_on(tab: BrowserTab, side: Side) -> Answer? {
  id = try tab.texts(css(".side-{side.name} button")).first()
  pack.answers.first_where(answer => "{answer.id}" == id) else panic("not an answer's number")
}

// A sheet gives each verdict by icon, color and word, and again beside the candidate's words.
fn expect_verdicts(tab: BrowserTab, sheet: Str, answer: Answer) {
  given = points_of(answer).filter(index => answer.rulings[index].is_given)
  withheld = points_of(answer).filter(index => not given.has(index))
  expect tab.texts(css("{sheet} .mark")) == ["{given.size}/{answer.rulings.size}"]
  expect points_in(tab, "{sheet} li:has({tick})") == given
  expect points_in(tab, "{sheet} li:has({cross})") == withheld
  expect tab.texts(css("{sheet} li > svg")).size == answer.rulings.size  // None is hidden.
  expect points_in(tab, "{sheet} li.given") == given
  expect points_in(tab, "{sheet} li.withheld") == withheld
  expect tab.texts(css("{sheet} .verdict"))
    == answer.rulings.map(ruling => Text(if ruling.is_given { "given" } else { "withheld" }))

  judged = answer.lines.flat_map(line => line.filter_map(phrase => phrase.point))
  ticks = judged.filter(index => given.has(index)).map(index => "✓{index + 1}")
  crosses = judged.filter(index => withheld.has(index)).map(index => "✗{index + 1}")
  expect tab.texts(css("{sheet} .phrase:not(.withheld) + sup.given[aria-label$=given]")) == ticks
  expect tab.texts(css("{sheet} .phrase.withheld + sup.withheld[aria-label$=withheld]")) == crosses
}

fn expect_words_and_reasons(tab: BrowserTab, sheet: Str, answer: Answer) {
  points = pack.question(answer.question).points
  expect tab.texts(css("{sheet} .point b"))
    == List.filled_by(points.size, index => "MP{index + 1} {points[index].title}")
  expect words_in(tab, "{sheet} .reason") == answer.rulings.map(ruling => ruling.reason)
  expect tab.texts(css("{sheet} .slip"))
    == answer.rulings.filter_map(ruling => ruling.slip.map(slip => Text(slip.label)))

  var words = words_in(tab, "{sheet} .script p").join("\n")
  for sign in tab.texts(css("{sheet} sup")) { words = words.replace(sign, "") }
  expect words == answer.words()
}

// These points have this side's highlight, in the rulings and in the words, and no others do.
fn expect_highlights(tab: BrowserTab, sheet: Str, answer: Answer, side: Side, points: [Int]) {
  expect points_in(tab, "{sheet} li.decides-{side.name}") == points
  phrases = answer.lines.flat_map(line => {
    line.filter(phrase => phrase.point is some(index) and points.has(index))
  })

  expect words_in(tab, "{sheet} .phrase.decides-{side.name}") == phrases.map(phrase => phrase.text)
}

test "every answer and its neighbors are drawn as marked, with just their differences highlighted" {
  set_time_limit(5m)
  number = pack.questions[each(0..pack.questions.size)].number
  tab = open_tab("/?only=q{number}")
  for answer in pack.answers.filter(answer => answer.question == number) {
    tab.click("Answer {answer.id}")
    expect_verdicts(tab, ".open", answer)
    expect_words_and_reasons(tab, ".open", answer)

    var on_either_side = List<Int>()
    for (side, far_side) in [(Side.below, Side.above), (Side.above, Side.below)] {
      other = neighbor_on(tab, side) else {
        expect_highlights(tab, ".open", answer, side, [])
        continue
      }

      sheet = ".side-{side.name}"
      expect_verdicts(tab, sheet, other)
      expect_words_and_reasons(tab, sheet, other)

      differing = points_of(answer)
        .filter(index => answer.rulings[index].is_given != other.rulings[index].is_given)
      expect_highlights(tab, ".open", answer, side, differing)
      expect_highlights(tab, sheet, other, side, differing)
      expect_highlights(tab, sheet, other, far_side, [])
      expect points_in(tab, "{sheet} li:has(.deciding)") == differing
      on_either_side.extend(differing)
    }

    expect points_in(tab, ".open li:has(.deciding)")
      == points_of(answer).filter(index => on_either_side.has(index))
  }
}

test "a neighbor that differs in three points has all three highlighted" {
  tab = open_tab("/?answer=314")
  expect neighbor_on(tab, :above)?.id == 318
  expect tab.texts(css(".side-above li.decides-above b"))
    == ["MP1 Current", "MP2 Time in seconds", "MP3 Charge"]
  expect tab.texts(css(".side-above .deciding")).size == 3
}

test "the last of five points can be the deciding one" {
  tab = open_tab("/?answer=514")
  expect neighbor_on(tab, :above)?.id == 502
  expect tab.texts(css("li.decides-above b")) == ["MP5 Unit", "MP5 Unit"]
}
