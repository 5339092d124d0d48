// What the examiner has in front of her: the table in its order, and the answer that's open.
import fields
import router
import extra/data_table { Query, column }
import ./drafting
import ./narrowing
import ./pack/pack
import ./rules/boundary { Boundary }
import ./rules/form { TypedAnswer }
import ./rules/listing { slip_totals }
import ./rules/marking { Answer }
import ./rules/slips { Slip }
import ./rules/wording { Wording, match_percent, terms }
import ./screen
import ./shelf

// The answer that she's marking. It's a real candidate's work, so it stays out of the address.
pub var typed_answer = TypedAnswer {}
pub live is_ranking = not terms(@typed_answer.words).is_empty()

var sort = ""

// The fields that the table sorts by.
pub data Row { id: Int, question: Int, mark: Int, likeness: Int }
pub Row is fields.Fields

// These are worked out once, and not for each row at each keystroke.
live typed_wording = Wording.of_typed_answer(@typed_answer.words)

live wording_by_id =
  Map.of(shelf.answers, answer => (answer.id, Wording.of_row(answer.words(), answer.is_mine())))

live rows = narrowing.rows.map(answer => Row {
  id: answer.id,
  question: answer.question,
  mark: answer.mark(),
  likeness: if @is_ranking { match_percent(@typed_wording, @wording_by_id[answer.id]) } else { 0 },
})

live columns = [
  column("id", "Answer", width: if shelf.mine.is_empty() { 84 } else { 100 }),
  column("likeness", "Match", hidden: not @is_ranking, width: 92),
  column(
    "question",
    "Question",
    hidden: narrowing.filter.question_number() is not none,
    width: 146,
  ),
  column("mark", "Mark", width: 68),
  column("points", "Points", width: 114, has_data: false),
  column("words", "Candidate’s words", has_data: false),
  if narrowing.filter.latest_slip() is some(slip) {
    column("slips", treatment_of(slip), has_data: false)
  } else {
    column("slips", "Slips", has_data: false)
  },
]

fn treatment_of(slip: Slip) -> Text {
  totals = slip_totals(narrowing.rows, slip)
  "{slip.label}: cost a point in {totals.costly}, let through in {totals.let_through}"
    + " (senior team’s rows only)"
}

// A browser is slow to lay out many more rows than this, so then only those in view are drawn.
const most_rows_drawn = 200

// One page holds every answer, so that every row can be scrolled to.
pub live table = data_table.table(
  @rows,
  row => "{row.id}",
  @columns.filter(column => not column.hidden),  // A phone would offer to sort by a hidden one.
  Query { sort: @sort, page_size: shelf.answers.size },
  default_sort: if @is_ranking { "-likeness" } else { "id" },
  is_paged: shelf.answers.size <= most_rows_drawn,
  on.query: @sort = value.sort,
)

pub live order: List<Int> = @table.page.map(row => row.record.id)

// Like the filters, the open answer is kept in the address.
pub live opened: Answer? = answer_named(router.query("answer"))

// Until she opens an answer, she's shown the one at the top of the table, if there's room.
pub live shown: Answer? = if @opened is none and not screen.is_small and not drafting.is_shown {
  @order.first().map(id => shelf.find(id) else panic("a row has no answer"))
} else {
  @opened
}

// This is none if the filters hide the answer that's shown.
pub live shown_row: Int? = @order.find_where(id => id == @shown?.id)

// The neighbors come from the whole pack, and not from the rows.
pub live boundary = @shown.map(answer => Boundary(pack.contents, answer))
tested claim @boundary?.answer == @shown

// The question whose marking points are offered as facets.
pub live question_in_hand: Int? = if narrowing.filter.question_number() is some(number) {
  number
} else if drafting.is_shown {
  drafting.draft?.question?.number
} else {
  @shown?.question
}

fn answer_named(id: Text?) -> Answer? { shelf.find(try id?.to_int()) }

pub fn open(id: Int) {
  if @opened?.id != id { router.step(router.with_current_query("?answer={id}")) }
}

// For a button that may be in the form, which gives way to the answer. The way back gets the focus.
pub fn open_precedent(id: Int) {
  if drafting.is_shown { Window.focus("back-to-form") }
  open(id)
}

// Opens the row that's `step` places down the table, or the top one if she isn't on a row.
pub fn move_by(step: Int) {
  id = @order.get(@shown_row.map(row => row + step) else 0) else return
  open(id)
  Window.focus("answer-{id}")
}

pub fn close() {
  if @opened is not none or drafting.is_shown { router.step(router.with_current_query("?answer=")) }
}

// Her own order and her open answer give way, so that the closest precedent is shown as she types.
pub fn rank_by(text: Str) {
  @typed_answer = TypedAnswer { words: text, changes: @typed_answer.changes + 1 }
  @sort = ""
  if @is_ranking { close() }
}

pub fn clear_typed_answer() { @typed_answer.words = "" }

pub fn open_kept(id: Int) {
  @sort = ""
  open(id)
}
