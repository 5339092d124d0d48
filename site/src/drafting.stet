// The form in which the examiner marks an answer of her own. Its words are a real candidate's, so
// they're only in memory until she keeps them. The tab holds the rest of it against a reload, and
// the address just says whether it's in view.
import browser
import router
import uuid
import widgets/dialog
import ./desk
import ./pack/pack
import ./rules/boundary { Boundary }
import ./rules/draft { Draft }
import ./rules/marking { Answer }
import ./rules/saving { Unfinished }
import ./rules/slips { Slip }
import ./shelf

// The form as a reload brought it back, until she keeps, discards or replaces it.
pub var brought_back = shelf.held_form()

pub var draft: Draft? = @brought_back?.draft

// The form as it was opened, which tells whether she has any work to lose.
var untouched: Draft? = @draft
live is_worked_on = @draft != @untouched or @brought_back?.is_worked_on == true

// Which typed answer the form was opened from, if any, as the desk counts them.
var typed_at: Int? = none

// This is new each time that the page loads or wakes.
var page_id = new_page_id()

// Why Keep did nothing, the last time that she pressed it.
pub type Refusal = has_problems | not_saved
pub var refusal: Refusal? = none

// It takes the open answer's place, so opening a precedent puts it aside, and Back returns to it.
pub live is_shown = @draft is not none and router.query("answer") == "form"
pub live is_put_aside = @draft is not none and not @is_shown

pub live is_stale = @draft?.is_stale(shelf.mine) == true

pub live boundary = @draft?.answer().map(answer => Boundary(pack.contents, answer))

pub fn show() {
  if router.query("answer") != "form" { router.step(router.with_current_query("?answer=form")) }
  Window.focus("form-title")
}

pub fn mark_typed_answer() {
  next = Draft(desk.typed_answer, desk.question_in_hand.map(number => pack.question(number)))
  begin(next, desk.times_typed)
}

pub fn edit_answer(answer: Answer) {
  begin(Draft.editing(answer, pack.question(answer.question)), none)
}

action begin(next: Draft, typed_at: Int?) {
  skip if running

  is_same_answer = next.id == @untouched?.id
    and next.original == @untouched?.original
    and next.words == @untouched?.words
  if not @is_worked_on {
    replace_with(next)
  } else if not is_same_answer {
    is_replaced = await dialog.confirm(
      "Discard the answer that you were marking?",
      detail: "It hasn’t been kept.",
      accept: "Discard it",
      is_destructive: true,
    )
    if not is_replaced { return }
    replace_with(next)
  }

  @typed_at = typed_at
  show()
}

fn replace_with(take next: Draft?, take from: Unfinished? = none) {
  @draft = next
  @untouched = next
  @brought_back = from
  @refusal = none
  @typed_at = none
  hold()
}

fn hold() {
  shelf.hold_form(@draft.map(draft => Unfinished { draft, is_worked_on: @is_worked_on }), @page_id)
}

// Back can wake this page from the browser's cache, after a later one in the same tab has gone on
// with the form.
task catch_up_on_waking {
  loop {
    await Window.wait_for(["pagehide"])
    left = shelf.held_text()
    await Window.wait_for(["pageshow"])
    @page_id = new_page_id()
    if shelf.held_text() == left { continue }
    shelf.catch_up()
    found = shelf.held_form()
    replace_with(found?.draft, from: found)
  }
}

// A duplicated tab starts with a copy of the other's storage, and so looks just like a reload. The
// difference is that the page that held the form is still there to answer.
task let_go_of_a_copy {
  run while @draft is not none
  restart on @page_id

  holder = shelf.form_holder() else @page_id
  channel = BroadcastChannel("borderline/form")
  channel.on_message(event => {
    message = event.data?.as_text()
    if message == "is {@page_id} there?" { channel.post_message("{@page_id} is here") }
    if message == "{holder} is here" and @draft == @untouched { replace_with(none) }
  })

  if holder != @page_id {
    hold()
    channel.post_message("is {holder} there?")
  }

  await Window.wait_for(["pagehide"])
  channel.close()
}

fn new_page_id() -> Text { "{uuid.v4(Random.bytes(16))}" }

pub action keep() {
  skip if running

  answer = @draft?.answer_to_keep() else {
    @refusal = Refusal.has_problems
    return
  }

  match await save_or_ask(answer, @draft?.original) {
    :saved(id) => {
      desk.open_kept(id, @typed_at)
      replace_with(none)
      Window.focus("open-heading")
    }
    :refused => @refusal = Refusal.not_saved
    :changed(_) => {}
  }
}

// Yet another version may be kept while she's being asked, and then she's asked again.
fn save_or_ask(answer: Answer, original: Answer?) -> shelf.Outcome {
  var outcome = shelf.save(answer, original, none)
  while copy outcome is :changed(newer) and await may_replace(newer) {
    outcome = shelf.save(answer, original, newer)
  }

  outcome
}

fn may_replace(newer: Answer) -> Bool {
  claim if result { dialog.confirm returned true }

  await dialog.confirm(
    "Replace the newer version of {newer.id}?",
    detail: "It was kept after you pressed Edit, as an answer to Q{newer.question} with "
      + "{newer.mark()}/{newer.rulings.size}.",
    accept: "Replace it",
    is_destructive: true,
  )
}

pub fn discard() {
  desk.close()
  replace_with(none)
  Window.focus("toolbar")
}

pub fn set_words(words: Str) { change(it => it.set_words(words)) }

pub fn set_question(number: Int) { change(it => it.set_question(pack.question(number))) }

pub fn decide(index: Int, is_given: Bool) { change(it => it.decide(index, is_given)) }

pub fn set_slip(index: Int, slip: Slip?) { change(it => it.set_slip(index, slip)) }

pub fn set_reason(index: Int, reason: Str) { change(it => it.set_reason(index, reason)) }

fn change(make_change: pure fn(edit Draft)) {
  if edit @draft is some(draft) { make_change(edit draft) }
  hold()
}
