// Holds the unfinished form in the tab's own storage, so that it outlasts a reload. The candidate's
// words are left out, and no other tab may have it.
import browser
import uuid
import ./drafting
import ./pack/pack
import ./rules/form { Form }
import ./rules/saving { read_form, write_form }
import ./shelf

const form_key = "borderline/form"

// This has the id of the page that last held a form.
const holder_key = "borderline/form-holder"

// This is new each time that the page loads or wakes.
var page_id = new_page_id()

fn held_text() -> Text? { Storage.get(:session, form_key) }

pub fn held_form() -> Form? {
  Form.brought_back(try read_form(try held_text(), pack.questions, shelf.mine))
}

pub fn hold_form(form: Form?) {
  // The kept answers and the last number are in another area, which every tab shares.
  claim before Storage.set(area, _, _) { area == :session }

  is_held = form is some(latest)
    and Storage.set(:session, holder_key, @page_id)
    and Storage.set(:session, form_key, write_form(latest.unfinished()))

  // An earlier form mustn't stay in its place, since it may have a ruling that she's changed.
  if not is_held {
    for key in [form_key, holder_key] { _ = Storage.set(:session, key, none) }
  }
}

// Back can wake this page from the browser's cache, after a later one in the same tab has gone on
// with the form.
task catch_up_on_waking {
  loop {
    await Window.wait_for(["pagehide"])
    left = held_text()
    await Window.wait_for(["pageshow"])
    @page_id = new_page_id()
    if held_text() == left { continue }
    shelf.catch_up()
    drafting.bring_back()
  }
}

// A duplicated tab starts with a copy of the other's storage, and so looks just like a reload. The
// difference is that the page that held the form is still there to answer.
task let_go_of_a_copy {
  run while drafting.form is not none
  restart on @page_id

  holder = Storage.get(:session, holder_key) else @page_id
  channel = BroadcastChannel("borderline/form")
  channel.on_message(event => {
    message = event.data?.as_text()
    if message == "is {@page_id} there?" { channel.post_message("{@page_id} is here") }
    if message == "{holder} is here" { drafting.drop_if_untouched() }
  })

  if holder != @page_id {
    hold_form(drafting.form)
    channel.post_message("is {holder} there?")
  }

  await Window.wait_for(["pagehide"])
  channel.close()
}

fn new_page_id() -> Text { "{uuid.v4(Random.bytes(16))}" }
