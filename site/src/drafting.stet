// The form in which the examiner marks an answer of her own. Its words are a real candidate's, so
// they're only in memory until she keeps them. The tab holds the rest of it against a reload, and
// the address just says whether it's in view.
import router
import widgets/dialog
import ./desk
import ./pack/pack
import ./rules/boundary { Boundary }
import ./rules/draft { Draft }
import ./rules/marking { Answer }
import ./rules/saving { Unfinished }
import ./rules/slips { Slip }
import ./shelf

// The form as a reload brought it back, until she keeps, discards or replaces it.
pub var brought_back = shelf.held_form()

pub var draft: Draft? = @brought_back?.draft

// The form as it was opened, which tells whether she has any work to lose.
var untouched: Draft? = @draft
live is_worked_on = @draft != @untouched or @brought_back?.is_worked_on == true

// Why Keep did nothing, the last time that she pressed it.
pub type Refusal = has_problems | not_saved
pub var refusal: Refusal? = none

// It takes the open answer's place, so opening a precedent puts it aside, and Back returns to it.
pub live is_shown = @draft is not none and router.query("answer") == "form"
pub live is_put_aside = @draft is not none and not @is_shown

pub live boundary = @draft?.answer().map(answer => Boundary(pack.contents, answer))

pub fn show() {
  if router.query("answer") != "form" { router.step(router.with_current_query("?answer=form")) }
  Window.focus("form-title")
}

pub fn mark_typed_answer() {
  begin(Draft(desk.typed_answer, desk.question_in_hand.map(number => pack.question(number))))
}

pub fn edit_answer(answer: Answer) { begin(Draft.editing(answer, pack.question(answer.question))) }

action begin(next: Draft) {
  skip if running

  if @is_worked_on {
    if next.id == @untouched?.id and next.words == @untouched?.words { return show() }
    is_replaced = await dialog.confirm(
      "Discard the answer that you were marking?",
      detail: "It hasn’t been kept.",
      accept: "Discard it",
      is_destructive: true,
    )
    if not is_replaced { return }
  }

  replace_with(next)
  show()
}

// Back can wake this page from the browser's cache, after a later one in the same tab has gone on
// with the form.
task catch_up_on_waking {
  loop {
    await Window.wait_for(["pagehide"])
    left = shelf.held_form()
    await Window.wait_for(["pageshow"])
    found = shelf.held_form()
    if found != left { replace_with(found?.draft, from: found) }
  }
}

fn replace_with(take next: Draft?, take from: Unfinished? = none) {
  @draft = next
  @untouched = next
  @brought_back = from
  @refusal = none
  hold()
}

fn hold() {
  shelf.hold_form(@draft.map(draft => Unfinished { draft, is_worked_on: @is_worked_on }))
}

pub fn keep() {
  answer = @draft?.answer_to_keep() else {
    @refusal = Refusal.has_problems
    return
  }

  id = shelf.save(answer) else {
    @refusal = Refusal.not_saved
    return
  }

  replace_with(none)
  desk.rank_by("")
  desk.open(id)
  Window.focus("open-heading")
}

pub fn discard() {
  desk.close()
  replace_with(none)
  Window.focus("toolbar")
}

pub fn set_words(words: Str) { change(it => it.set_words(words)) }

pub fn set_question(number: Int) { change(it => it.set_question(pack.question(number))) }

pub fn decide(index: Int, is_given: Bool) { change(it => it.decide(index, is_given)) }

pub fn set_slip(index: Int, slip: Slip?) { change(it => it.set_slip(index, slip)) }

pub fn set_reason(index: Int, reason: Str) { change(it => it.set_reason(index, reason)) }

fn change(make_change: pure fn(edit Draft)) {
  if edit @draft is some(draft) { make_change(edit draft) }
  hold()
}
