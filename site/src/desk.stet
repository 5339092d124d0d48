// What the examiner has in front of her. The views read it, and change it by these functions.
// The filters and the open answer are kept in the address, so that Back retraces her steps and a
// link can be shared.
import fields
import router
import extra/data_table { Query, column }
import ./pack/pack
import ./rules/boundary { Boundary }
import ./rules/choices { read_facets, write_facets }
import ./rules/facets { Facet, Filter }
import ./rules/listing { Listing }
import ./rules/marking { Answer }
import ./rules/search { search }

pub live filter = Filter { chosen: read_facets(router.query("only") else "", pack.questions) }
pub live search_text = router.query("search") else ""
pub live is_filtered = @filter != Filter {} or not @search_text.is_blank()

// The search comes first, so that the facets' counts allow for it.
live found = search(pack.answers, @search_text)
pub live listing = Listing { answers: @found, filter: @filter }
pub live rows = @listing.rows()

// The fields that the table sorts by.
pub data Row { id: Int, question: Int, mark: Int }
pub Row is fields.Fields

fn row_for(answer: Answer) -> Row {
  Row { id: answer.id, question: answer.question, mark: answer.mark() }
}

live columns = [
  column("id", "Answer", width: 88),
  column("question", "Question", width: 156),
  column("mark", "Mark", width: 72),
  column("points", "Points", width: 120, has_data: false),
  column("words", "Candidate’s words", has_data: false),
  column("slips", "Slips", width: 330, has_data: false),
]

var sort = ""

// One page holds the whole pack, so that every row is drawn and can be scrolled to.
pub live table = data_table.table(
  @rows.map(row_for),
  row => "{row.id}",
  @columns,
  Query { sort: @sort, page_size: pack.answers.size },
  default_sort: "id",
  on.query: @sort = value.sort,
)

pub live opened: Answer? = answer_named(router.query("answer"))

// Until she opens an answer, she's shown the one at the top of the table.
pub live shown: Answer? = if @opened is none {
  @table.page.first().map(row => pack.answer(row.record.id))
} else {
  @opened
}

// The neighbors come from the whole pack, and not from the rows.
pub live boundary = @shown.map(answer => Boundary(pack.answers, answer))

// The question whose marking points are offered as facets.
pub live question_in_hand: Int? = if @filter.question_number() is some(number) {
  number
} else {
  @shown?.question
}

fn answer_named(id: Text?) -> Answer? { pack.find_answer(try id?.to_int()) }

pub fn open(id: Int) {
  if @opened?.id != id { router.step(router.with_current_query("/?answer={id}")) }
}

pub fn toggle(facet: Facet) {
  next = if @filter.chosen.has(facet) { @filter.without(facet) } else { @filter.choosing(facet) }
  router.step(router.with_current_query("/?only={write_facets(next.chosen)}"))
}

// The name makes a run of keystrokes one step for Back.
pub fn search_for(text: Str) {
  router.step(router.with_current_query("/?search={text}"), name: "search")
}

pub fn clear_filters() { router.step(router.with_current_query("/?only=&search=")) }
