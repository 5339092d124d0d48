import test_tabs { BrowserTab, css, open_tab }
import ./reading_back { cross, tick }

with test_tabs

// The indexes of the points whose rulings match the selector.
fn points_in(tab: BrowserTab, rulings: Str) -> List<Int> {
  tab.texts(css("{rulings} .point b")).map(title => {
    (title.cut(' ').0.strip_prefix("MP")?.to_int() else panic("not a point's title")) - 1
  })
}

fn points_of(answer: Answer) -> List<Int> { List.filled_by(answer.rulings.size, index => index) }

fn neighbor_on(tab: BrowserTab, side: Side) -> Answer? {
  id = try tab.texts(css(".side-{side.name} button")).first()
  pack.answer(id.to_int() else panic("not an answer's number"))
}

// A sheet gives each verdict by icon, color and word, and again beside the candidate's words.
fn expect_verdicts(tab: BrowserTab, sheet: Str, answer: Answer) {
  given = points_of(answer).filter(index => answer.rulings[index].is_given)
  withheld = points_of(answer).filter(index => not given.has(index))
  expect tab.texts(css("{sheet} .mark")) == ["{given.size}/{answer.rulings.size}"]
  expect points_in(tab, "{sheet} li:has({tick})") == given
  expect points_in(tab, "{sheet} li:has({cross})") == withheld
  expect points_in(tab, "{sheet} li.given") == given
  expect points_in(tab, "{sheet} li.withheld") == withheld
  expect tab.texts(css("{sheet} .verdict"))
    == answer.rulings.map(ruling => Text(if ruling.is_given { "given" } else { "withheld" }))

  judged = answer.lines.flat_map(line => line.filter_map(phrase => phrase.point))
  ticks = judged.filter(index => given.has(index)).map(index => "✓{index + 1}")
  crosses = judged.filter(index => withheld.has(index)).map(index => "✗{index + 1}")
  expect tab.texts(css("{sheet} .phrase:not(.withheld) + sup.given")) == ticks
  expect tab.texts(css("{sheet} .phrase.withheld + sup.withheld")) == crosses
}

test "every answer and its neighbors are drawn as they were marked" {
  set_time_limit(5m)
  number = pack.questions[each(0..pack.questions.size)].number
  tab = open_tab("/?only=q{number}")
  for answer in pack.answers.filter(answer => answer.question == number) {
    tab.click("Answer {answer.id}")
    expect_verdicts(tab, ".open", answer)
    for side in Side.all {
      other = neighbor_on(tab, side) else continue
      expect_verdicts(tab, ".side-{side.name}", other)
    }
  }
}
