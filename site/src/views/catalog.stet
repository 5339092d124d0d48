// The table of marked answers.
import extra/data_table
import ../desk
import ../narrowing
import ../pack/pack
import ../rules/line_breaks { unbroken }
import ../rules/marking { Answer, point_code }
import ../rules/slips { Slip }
import ../shelf
import ./labels { Mark, MineTag, SlipTag, verdict }
import ./toolbar { Toolbar }

pub view Catalog() {
  <section class="catalog" aria-label="Catalog">
    <Toolbar/>
    if narrowing.rows.is_empty() { <NoRows/> } else { <Answers/> }
  </section>
}

view NoRows() {
  <div class="no-rows">
    <p>
      "No sample answer matches all of these filters."
      if not shelf.mine.is_empty() { " Nor does any of yours." }
    </p>
    <button on.click={narrowing.clear_filters()}>"Show every answer"</button>
  </div>
}

view Answers() {
  task start_at_the_top {
    restart on desk.order

    Window.scroll("answers", 0, 0)
  }

  task reveal_the_open_row {
    restart on desk.opened?.id

    id = desk.order[desk.shown_row else return]
    Window.reveal_row("answers", "{id}")
    Window.scroll_into_view("words-{id}")
  }

  <data_table.Table
    table={desk.table}
    label="Marked answers"
    id="answers"
    class="answers"
    on.keydown.down={move_by_arrow(event, 1)}
    on.keydown.up={move_by_arrow(event, -1)}
  >
    view cell(row, field) { <Cell row={row} field={field}/> }
  </data_table.Table>
}

// A narrow table has a menu to sort by, which needs the arrows for itself.
fn move_by_arrow(event: KeyEvent, step: Int) {
  if event.in_text_field { return }
  event.prevent_default()
  desk.move_by(step)
}

// The Tab key stops at just one row, and the arrow keys reach the rest.
view Opener(id: Int) {
  <button
    id="answer-{id}"
    class="plain row-link"
    tabindex={if desk.order.get(desk.shown_row else 0) == id { 0 } else { -1 }}
    aria-label="Answer {id}"
    aria-current={if desk.shown?.id == id { "true" }}
    on.click={desk.open(id)}
  >
    "{id}"
  </button>
}

view Cell(row: desk.Row, field: Str) {
  answer = shelf.find(row.id) else return

  match field {
    "id" => {
      <Opener id={row.id}/>
      if answer.is_mine() { " "<MineTag/> }
    }
    "question" => <span class="topic">
      <b>"Q{answer.question}"</b>" {pack.question(answer.question).title}"
    </span>
    "likeness" => <span class="likeness" style.--share="{row.likeness}%">"{row.likeness}%"</span>
    "mark" => <Mark answer={answer}/>
    "points" => <Pips answer={answer}/>
    "slips" => if narrowing.filter.latest_slip() is some(slip) {
      <Treatment answer={answer} slip={slip}/>
    } else {
      <Slips answer={answer}/>
    }
    else => <Words id={row.id} words={answer.words(line_break: "; ")}/>
  }
}

// This doesn't take the row, so it isn't worked out again each time that the row's match changes.
view Words(id: Int, words: Str) {
  <span id="words-{id}" class="words">{unbroken(words)}</span>
}

view Pips(answer: Answer) {
  <span class="pips">
    for index, ruling in answer.rulings key index {
      <span
        class="pip"
        class.given={ruling.is_given}
        role="img"
        aria-label="{point_code(index)} {verdict(ruling.is_given)}"
      >
        "{index + 1}"
      </span>
    }
  </span>
}

view Slips(answer: Answer) {
  <span class="slips">
    for slip in Slip.all if answer.has_slip(slip) {
      <SlipTag slip={slip} lost_point={answer.lost_point_to(slip)}/>
    }
  </span>
}

// Once she has chosen a slip, she can read down the column to see how it was treated each time.
view Treatment(answer: Answer, slip: Slip) {
  index = answer.point_with(slip) else return
  ruling = answer.rulings[index]

  <span class="treatment">
    <b class.given={ruling.is_given}>"{point_code(index)} {verdict(ruling.is_given)}."</b>
    " {unbroken(ruling.reason)}"
  </span>
}
