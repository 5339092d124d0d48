// The form for an answer of her own, between the samples that are one mark away as it stands.
import icons { Icon }
import ../drafting
import ../pack/pack
import ../rules/boundary { Boundary }
import ../rules/draft { Decision, Draft }
import ../rules/form { Form }
import ../rules/line_breaks { unbroken }
import ../rules/marking { Point, Question, point_code, unnumbered }
import ../rules/neighbors { Side }
import ../rules/slips { Slip }
import ../shelf
import ./comparison { Neighbor }
import ./labels { Mark, MineTag, Tick }
import ./out_of_step_note { OutOfStepNote }
import ./scheme { Scheme, SchemeButton }

pub view BackToForm() {
  <button id="back-to-form" on.click={drafting.show()}>
    <Icon name={icons.pen_line}/>"Back to the form"
  </button>
}

// This isn't a <form>, since Enter in one of those would press a button that she hadn't chosen.
pub view MarkingForm() {
  form = drafting.form else return
  draft = form.draft

  <section class="marking" aria-label="Marking form" data-never-store="">
    if form.is_brought_back {
      <p class="brought-back" role="status">
        if form.untouched.words.is_empty() {
          "This form was brought back, without the candidate’s words. Only Keep saves those."
        } else {
          "This form was brought back, with the candidate’s words as they were last kept."
        }
      </p>
    }
    if draft.question is some(question) {
      <p class="prompt">"{unbroken(question.prompt)} "<SchemeButton/></p>
      <Scheme question={question}/>
    }
    <div class="sheets" style.--points={max(draft.decisions.size, 1)}>
      <Sheet draft={draft}/>
      for side in Side.all {
        if drafting.boundary is some(boundary) {
          <Neighbor boundary={boundary} side={side}/>
        } else {
          <p class="awaited side-{side.name}">
            "The senior team’s sample {side.name} it appears once every point is decided."
          </p>
        }
      }
    </div>
    <div class="actions">
      refusal = describe_refusal(form)
      if not refusal.is_empty() { <p class="refusal" role="alert">{refusal}</p> }
      if drafting.is_stale {
        <p class="warning" role="status">
          "{draft.id} has changed since you pressed Edit. Keep will ask before replacing it."
        </p>
      }
      <OutOfStepWarning draft={draft}/>
      <Outcome draft={draft}/>
      <button on.click={drafting.discard()}>"Discard"</button>
      <button class="primary" on.click={drafting.keep()}>"Keep"</button>
    </div>
  </section>
}

fn describe_refusal(form: Form) -> Text {
  refusal = form.refusal else return ""
  if refusal == :not_saved {
    return "This answer wasn’t saved. The browser’s storage is full, damaged or turned off."
  }

  problems = form.draft.problems().map(problem => problem.describe())
  if problems.is_empty() { "" } else { "Not kept. {problems.join(" ")}" }
}

view QuestionField(chosen: Int?) {
  <select
    aria-label="Question answered"
    value={chosen}
    on.change={if value is some(number) { drafting.set_question(number) }}
  >
    <option value="" disabled>"Choose a question"</option>
    for question in pack.questions {
      <option value="{question.number}">"Q{question.number} {question.title}"</option>
    }
  </select>
}

view Sheet(draft: Draft) {
  <article class="draft" aria-label="Your rulings">
    <header>
      <h2 id="form-title" tabindex="-1">"{title_of(draft)} "<MineTag/></h2>
      <QuestionField chosen={draft.question?.number}/>
    </header>
    <textarea
      class="words"
      rows="2"
      aria-label="The candidate’s words"
      placeholder="The candidate’s words"
      autocomplete="off"
      spellcheck="false"
      value={draft.words}
      on.input={drafting.set_words(value)}
    ></textarea>
    if draft.question is some(question) {
      for index, point in question.points key index {
        <PointFields index={index} point={point} decision={draft.decisions[index]}>
          if draft.judgment(index) is some(judgment) { <OutOfStepNote judgment={judgment}/> }
        </PointFields>
      }
    }
  </article>
}

fn title_of(draft: Draft) -> Text {
  if shelf.find(draft.id) is not none { return "Editing {draft.id}" }
  if draft.id == unnumbered { "New answer" } else { "New answer, as {draft.id} was deleted" }
}

// The note beside a point may be scrolled away, or behind the bar, just as she presses Keep.
view OutOfStepWarning(draft: Draft) {
  codes = draft.out_of_step(pack.answers, shelf.mine).map(point_code)
  last = codes.last() else return
  points = if codes.size == 1 { last } else { "{codes[..codes.size - 1].join(", ")} and {last}" }

  <p class="warning" role="status"><Icon name={icons.triangle_alert}/>"Out of step on {points}."</p>
}

view Outcome(draft: Draft) {
  <p class="outcome" role="status">
    if drafting.boundary is some(boundary) {
      <Mark answer={boundary.answer}/>
      <span>{Side.all.map(side => describe(boundary, side)).join(" ")}</span>
    } else if draft.question is none {
      <span>"Choose a question to see its points."</span>
    } else {
      <span>"Give or withhold every point, to see the mark."</span>
    }
  </p>
}

fn describe(boundary: Boundary, side: Side) -> Text {
  neighbor = boundary.neighbor(side) else return "No sample is one mark {side.name}."
  points = boundary.deciding(side).map(point_code)
  verb = if points.size == 1 { "decides" } else { "decide" }
  "{neighbor.id} is {side.name} ({points.join(", ")} {verb})."
}

view PointFields(index: Int, point: Point, decision: Decision, children: view()) {
  code = point_code(index)

  <div
    class="point"
    class.decides-below={drafting.boundary?.deciding(:below).has(index) == true}
    class.decides-above={drafting.boundary?.deciding(:above).has(index) == true}
    role="group"
    aria-label="{code} {point.title}"
  >
    <b>"{code} {point.title}"</b>
    for (is_given, verb) in [(true, "Give"), (false, "Withhold")] key is_given {
      <button
        class={if is_given { "give" } else { "withhold" }}
        aria-label="{verb} {code}"
        aria-pressed={decision.is_given == is_given}
        on.click={drafting.decide(index, is_given)}
      >
        <Tick is_given={is_given}/>{verb}
      </button>
    }
    <select
      aria-label="{code} slip"
      value={decision.slip}
      on.change={drafting.set_slip(index, value)}
    >
      <option value="">"No slip"</option>
      for slip in Slip.all { <option value={slip.name}>{slip.label}</option> }
    </select>
    <textarea
      rows="1"
      aria-label="{code} reason"
      placeholder={hint_for_reason(decision, point)}
      autocomplete="off"
      value={decision.reason}
      on.input={drafting.set_reason(index, value)}
    ></textarea>
    children()
  </div>
}

fn hint_for_reason(decision: Decision, point: Point) -> Text {
  if decision.needs_reason() { return "Reason (needed)" }
  if decision.is_given is none { "Reason" } else { point.usual_reason }
}
