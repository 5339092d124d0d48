// The facets, each with the number of answers that choosing it gives.
import ../desk
import ../narrowing
import ../pack/pack
import ../rules/choices { top_mark }
import ../rules/facets { Facet }
import ../rules/line_breaks { unbroken }
import ../rules/marking { Question, point_code }
import ../rules/slips { Slip }
import ../shelf
import ./labels { Tick, facet_name, verdict }

pub view Facets() {
  <div class="facets">
    <input
      id="search"
      type="search"
      aria-label="Search"
      placeholder="Search words, reasons and slips"
      value={narrowing.search_text}
      on.input={narrowing.search_for(value)}
    />
    <section class="pairs">
      <h2>"Marked by"</h2>
      for is_mine in [false, true] {
        <Choice facet={:marked_by(is_mine)}>{facet_name(:marked_by(is_mine))}</Choice>
      }
    </section>
    <MyAnswers/>
    <section>
      <h2>"Question"</h2>
      for question in pack.questions {
        <Choice facet={:question(question.number)}>
          <b>"Q{question.number}"</b>" {question.title}"
        </Choice>
      }
    </section>
    <section class="points">
      if desk.question_in_hand is some(number) {
        <Points question={pack.question(number)}/>
      } else {
        <h2>"Marking points"</h2>
        <p class="muted">"Choose a question to see its points."</p>
      }
    </section>
    <section>
      <h2>"Kind of slip"</h2>
      for slip in Slip.all { <Choice facet={:slip(slip)}>{slip.label}</Choice> }
    </section>
    <section class="pairs">
      <h2>"Mark"</h2>
      for mark in 0..=top_mark(pack.questions) {
        <Choice facet={:mark(mark)}>{facet_name(:mark(mark))}</Choice>
      }
    </section>
  </div>
}

view MyAnswers() {
  <section>
    <div class="own-heading">
      <h2>"My answers"</h2>
      if shelf.mine.size + shelf.unreadable > 0 {
        <button class="link" on.click={shelf.delete_all()}>"Delete all"</button>
      }
    </div>
    <Choice facet={:out_of_step}>{facet_name(:out_of_step)}</Choice>
    if shelf.unreadable > 0 {
      <p class="danger">
        "{shelf.unreadable.with_noun("kept answer", "kept answers")} can’t be read."
      </p>
    }
  </section>
}

view Points(question: Question) {
  <h2>"Marking points in Q{question.number}"</h2>
  for index, point in question.points key index {
    <div class="point">
      <span data-tip="Mark scheme: {unbroken(point.scheme)}">
        <b>{point_code(index)}</b>" {point.title}"
      </span>
      for is_given in [true, false] {
        <Choice
          facet={:point(question.number, index, is_given)}
          class={if is_given { "given" } else { "withheld" }}
          data-tip="{point_code(index)} {verdict(is_given)}"
        >
          <Tick is_given={is_given}/>
        </Choice>
      }
    </div>
  }
}

view Choice(facet: Facet, children: view(), ...button) {
  live count = narrowing.listing.count(facet)

  <button
    class="plain facet"
    class.none={@count == 0}
    aria-label="{facet_name(facet)}, {@count.with_noun("answer", "answers")}"
    aria-pressed={narrowing.filter.chosen.has(facet)}
    on.click={narrowing.toggle(facet)}
    ...
  >
    <span>children()</span>
    <span class="count">"{@count}"</span>
  </button>
}
