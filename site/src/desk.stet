// What the examiner has in front of her: the table in its order, and the answer that's open.
import fields
import router
import extra/data_table { Query, column }
import ./narrowing
import ./pack/pack
import ./rules/boundary { Boundary }
import ./rules/marking { Answer }

// The fields that the table sorts by.
pub data Row { id: Int, question: Int, mark: Int }
pub Row is fields.Fields

fn row_for(answer: Answer) -> Row {
  Row { id: answer.id, question: answer.question, mark: answer.mark() }
}

live columns = [
  column("id", "Answer", width: 88),
  column("question", "Question", width: 156),
  column("mark", "Mark", width: 72),
  column("points", "Points", width: 120, has_data: false),
  column("words", "Candidate’s words", has_data: false),
  column("slips", "Slips", width: 330, has_data: false),
]

var sort = ""

// One page holds the whole pack, so that every row is drawn and can be scrolled to.
pub live table = data_table.table(
  narrowing.rows.map(row_for),
  row => "{row.id}",
  @columns,
  Query { sort: @sort, page_size: pack.answers.size },
  default_sort: "id",
  on.query: @sort = value.sort,
)

pub live opened: Answer? = answer_named(router.query("answer"))

// Until she opens an answer, she's shown the one at the top of the table.
pub live shown: Answer? = if @opened is none {
  @table.page.first().map(row => pack.answer(row.record.id))
} else {
  @opened
}

// The neighbors come from the whole pack, and not from the rows.
pub live boundary = @shown.map(answer => Boundary(pack.answers, answer))

// The question whose marking points are offered as facets.
pub live question_in_hand: Int? = if narrowing.filter.question_number() is some(number) {
  number
} else {
  @shown?.question
}

fn answer_named(id: Text?) -> Answer? { pack.find_answer(try id?.to_int()) }

pub fn open(id: Int) {
  if @opened?.id != id { router.step(router.with_current_query("/?answer={id}")) }
}
