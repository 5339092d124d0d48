// The form in which the examiner marks an answer of her own. Its words are a real candidate's, so
// they're only in memory until she keeps them. holding.stet holds the rest of it against a reload,
// and the address just says whether it's in view.
import router
import widgets/dialog
import ./desk
import ./holding
import ./pack/pack
import ./rules/boundary { Boundary }
import ./rules/draft { Draft }
import ./rules/form { Form, Refusal, TypedAnswer }
import ./rules/marking { Answer }
import ./rules/slips { Slip }
import ./shelf

pub var form: Form? = holding.held_form()
pub live draft = @form?.draft

// It takes the open answer's place, so opening a precedent puts it aside, and Back returns to it.
pub live is_shown = @draft is not none and router.query("answer") == "form"
pub live is_put_aside = @draft is not none and not @is_shown

pub live is_stale = @draft?.is_stale(shelf.mine) == true

pub live boundary = @draft?.answer().map(answer => Boundary(pack.contents, answer))

pub fn show() {
  if router.query("answer") != "form" { router.step(router.with_current_query("?answer=form")) }
  Window.focus("form-title")
}

pub fn mark_typed_answer() {
  next = Draft(desk.typed_answer.words, desk.question_in_hand.map(number => pack.question(number)))
  begin(next, desk.typed_answer)
}

pub fn edit_answer(answer: Answer) {
  begin(Draft.editing(answer, pack.question(answer.question)), none)
}

// A form that she has worked on is gone back to if it's for the same answer, and otherwise she's
// asked.
action begin(next: Draft, source: TypedAnswer?) {
  skip if running

  is_worked_on = @form?.is_worked_on() == true
  if is_worked_on and edit @form is some(form) and form.is_for_same_answer(next) {
    form.source = source
  } else {
    if is_worked_on and not await may_discard() { return }
    replace_with(Form(next, source))
  }

  show()
}

fn may_discard() -> Bool {
  await dialog.confirm(
    "Discard the answer that you were marking?",
    detail: "It hasn’t been kept.",
    accept: "Discard it",
    is_destructive: true,
  )
}

fn replace_with(take next: Form?) {
  @form = next
  holding.hold_form(@form)
}

pub fn bring_back() { replace_with(holding.held_form()) }

pub fn drop_if_untouched() {
  if @form?.is_untouched() == true { replace_with(none) }
}

pub action keep() {
  skip if running

  answer = @draft?.answer_to_keep() else return refuse(:has_problems)

  match await shelf.save_or_ask(answer, @draft?.original) {
    :saved(id) => {
      if @form?.clears_on_keep(desk.typed_answer) == true { desk.clear_typed_answer() }
      desk.open_kept(id)
      replace_with(none)
      Window.focus("open-heading")
    }
    :refused => refuse(:not_saved)
    :would_replace(_) => {}  // She said no, so the form stays as it is.
  }
}

fn refuse(why: Refusal) {
  if edit @form is some(form) { form.refusal = why }
}

pub fn discard() {
  desk.close()
  replace_with(none)
  Window.focus("toolbar")
}

pub fn set_words(words: Str) { change(it => it.set_words(words)) }

pub fn set_question(number: Int) { change(it => it.set_question(pack.question(number))) }

pub fn decide(index: Int, is_given: Bool) { change(it => it.decide(index, is_given)) }

pub fn set_slip(index: Int, slip: Slip?) { change(it => it.set_slip(index, slip)) }

pub fn set_reason(index: Int, reason: Str) { change(it => it.set_reason(index, reason)) }

fn change(make_change: pure fn(edit Draft)) {
  if edit @form is some(form) { make_change(edit form.draft) }
  holding.hold_form(@form)
}
