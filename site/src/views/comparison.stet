// The open answer, between the most similar ones that scored one mark less and one mark more.
import icons { Icon }
import ../desk
import ../drafting
import ../narrowing
import ../pack/pack
import ../rules/boundary { Boundary }
import ../rules/line_breaks { unbroken }
import ../rules/marking { Answer }
import ../rules/neighbors { Side }
import ../screen
import ../shelf
import ./labels { Mark, MineTag }
import ./marked { Highlights, Rulings, Script }
import ./scheme { Scheme, SchemeButton }
import ./spread { Spread }

table side_title(side: Side) -> Str {
  :below => "One mark less"
  :above => "One mark more"
}

pub view Comparison() {
  if desk.boundary is some(boundary) {
    question = pack.question(boundary.answer.question)
    <section class="comparison" aria-label="Comparison">
      <header id="question" class="question">
        <div>
          <h2>"Q{question.number} {question.title}"</h2>
          <p>{unbroken(question.prompt)}</p>
          <SchemeButton/>
        </div>
        <Spread boundary={boundary}/>
      </header>
      <Scheme question={question}/>
      <p class="swipe-hint"><span>"← One mark less"</span>"Swipe"<span>"One mark more →"</span></p>
      <div class="sheets" style.--points={question.points.size}>
        <Neighbor boundary={boundary} side={:below}/>
        <OpenAnswer boundary={boundary}/>
        <Neighbor boundary={boundary} side={:above}/>
      </div>
    </section>
  } else {
    <p class="nothing-open">"An answer will be shown here, between its two neighbors."</p>
  }
}

// Where the sheets are a swipe apart, Tab has to do the swiping. Scrolling whenever a sheet got the
// focus would move its button out from under a click.
fn follow_tab(event: KeyEvent, sheet: Str) {
  if event.key == "Tab" and screen.is_small { Window.scroll_into_view(sheet) }
}

view OpenAnswer(boundary: Boundary) {
  // She may have scrolled down the last answer, or swiped away from it.
  task show_from_the_start {
    restart on boundary.answer.id

    await next_draw()
    Window.scroll_into_view(if screen.is_small { "open-heading" } else { "question" })
  }

  answer = boundary.answer
  highlights = Highlights { below: boundary.deciding(:below), above: boundary.deciding(:above) }

  <article
    id="open-answer"
    class="paper open"
    aria-label="Open answer"
    on.keyup={follow_tab(event, "open-answer")}
  >
    <Heading
      id="open-heading"
      tabindex="-1"
      answer={answer}
      title={if desk.opened is none { "Top of the table" } else { "Open answer" }}
    >
      <h3>
        "Answer {answer.id}"
        if answer.is_mine() { " "<MineTag/> }
      </h3>
      if answer.is_mine() {
        <div class="own-actions">
          <button class="small" on.click={drafting.edit_answer(answer)}>"Edit"</button>
          <button class="small" aria-label="Delete {answer.id}" on.click={shelf.delete(answer.id)}>
            "Delete"
          </button>
        </div>
      }
    </Heading>
    <Script answer={answer} highlights={highlights}/>
    <Rulings answer={answer} highlights={highlights} is_open={true}/>
  </article>
}

pub view Neighbor(boundary: Boundary, side: Side) {
  description = boundary.describe(side, pack.question(boundary.answer.question))

  if boundary.neighbor(side) is some(answer) {
    highlights = Highlights.on(side, boundary.deciding(side))
    <article
      id="side-{side.name}"
      class="paper side-{side.name}"
      aria-label={side_title(side)}
      on.keyup={follow_tab(event, "side-{side.name}")}
    >
      <Heading answer={answer} title="{side_title(side)} · Senior team">
        <h3>{description}</h3>
        <button
          class="small"
          aria-label="Open answer {answer.id}"
          on.click={desk.open_precedent(answer.id)}
        >
          if side == :below { <Icon name={icons.arrow_left}/> }
          "{answer.id}"
          if side == :above { <Icon name={icons.arrow_right}/> }
        </button>
      </Heading>
      <Script answer={answer} highlights={highlights}/>
      <Rulings answer={answer} highlights={highlights}/>
    </article>
  } else {
    <article
      id="side-{side.name}"
      class="absent side-{side.name}"
      tabindex={if screen.is_small { 0 }}
      aria-label={side_title(side)}
      on.keyup={follow_tab(event, "side-{side.name}")}
    >
      <Icon name={icons.circle_slash}/>
      <h3>"No answer with {side_title(side).lower_ascii()}"</h3>
      <p>{description}</p>
      <small>"Neighbors come only from the senior team’s samples."</small>
    </article>
  }
}

view Heading(answer: Answer, title: Str, children: view(), ...header) {
  <header ...>
    <div class="score"><Mark answer={answer}/></div>
    <p class="eyebrow">
      {title}
      if not narrowing.rows.has(answer) {
        <span class="filtered-out"><Icon name={icons.eye_off}/>"Outside your filters"</span>
      }
    </p>
    children()
  </header>
}
