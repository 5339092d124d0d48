// Every marked answer: the senior team's samples, and the examiner's own, which this browser keeps.
// Each of hers has a key of its own, so that one tab's save can't undo another's. They aren't in a
// storage.slot, which may keep copies of old text, or in storage.records, which shows a change
// before it's known to be saved.
import storage
import uuid
import widgets/dialog
import ./pack/pack
import ./rules/marking { Answer }
import ./rules/out_of_step { flag_out_of_step }
import ./rules/saving { number_after, read_answer, write_answer }
import ./rules/versions { has_changed }

const answer_prefix = "borderline/answer/"

// This outlasts the answers, so that a deleted one's number isn't used again.
const last_number_key = "borderline/last-number"

var stored = read_stored()
live other_tabs = storage.watch(answer_prefix, on.outside_change: catch_up())

pub live mine = @stored.filter_map(((id, text)) => read_answer(id, text, pack.questions))
pub live unreadable = @stored.size - @mine.size

pub live answers = pack.answers + flag_out_of_step(pack.answers, @mine)
live by_id = Map.of(@answers, answer => (answer.id, answer))

pub fn find(id: Int) -> Answer? { @by_id.get(id) }

fn key_of(id: Int) -> Text { "{answer_prefix}{id}" }

fn stored_ids() -> List<Int> {
  Storage.keys(:local).filter_map(key => key.strip_prefix(answer_prefix)?.to_int()).sorted()
}

fn read_stored() -> List<(Int, Text)> {
  stored_ids().filter_map(id => some((id, try Storage.get(:local, key_of(id)))))
}

pub fn catch_up() { @stored = read_stored() }

// This asks the storage itself, since the tab may not yet have heard of another's Keep.
fn read_latest(id: Int) -> Answer? {
  read_answer(id, try Storage.get(:local, key_of(id)), pack.questions)
}

pub type SaveResult =
  | saved(id: Int)
  | refused                       // The browser wouldn't store it, or there's no number left.
  | would_replace(newer: Answer)  // Nothing was saved, since she hasn't said yes to replacing this.

// `original` is the answer that an edit began from. She's asked before a newer one is replaced, and
// is asked again if yet another is kept in the meantime.
pub fn save_or_ask(answer: Answer, original: Answer?) -> SaveResult {
  var attempt = save(answer, original, none)
  while copy attempt is :would_replace(newer) and await may_replace(newer) {
    attempt = save(answer, original, newer)
  }

  attempt
}

fn may_replace(newer: Answer) -> Bool {
  claim if result { dialog.confirm returned true }

  await dialog.confirm(
    "Replace the newer version of {newer.id}?",
    detail: "It was kept after you pressed Edit, as an answer to Q{newer.question} with "
      + "{newer.mark()}/{newer.rulings.size}.",
    accept: "Replace it",
    is_destructive: true,
  )
}

// An edit is saved only over its original, or over a newer version that she has said yes to. One
// that has been deleted gets a new number. This never waits, so what it reads is still the latest.
fn save(answer: Answer, original: Answer?, said_yes_to: Answer?) -> SaveResult {
  claim before write(id, _) {
    take_number returned id
      or (last read_latest(id) returned some(found) and (found == original or found == said_yes_to))
  }

  latest = read_latest(answer.id)
  if latest is some(newer) and has_changed(newer, original) and has_changed(newer, said_yes_to) {
    catch_up()
    return :would_replace(newer)
  }

  id = if latest is none { take_number() else return :refused } else { answer.id }
  if not write(id, answer) { return :refused }
  catch_up()
  :saved(id)
}

fn write(id: Int, answer: Answer) -> Bool {
  version = "{uuid.v4(Random.bytes(16))}"
  Storage.set(:local, key_of(id), write_answer(Answer { ..answer, version }))
}

fn take_number() -> Int? {
  var used = stored_ids()
  if Storage.get(:local, last_number_key)?.to_int() is some(last) { used.push(last) }
  number = try number_after(used)
  if Storage.set(:local, last_number_key, "{number}") { number } else { none }
}

pub action delete(id: Int) {
  skip if running

  await erase_if_confirmed("Delete your answer {id}?", [id])
}

// This takes those that can't be read too, but not one that another tab keeps while she's asked.
pub action delete_all() {
  skip if running

  await erase_if_confirmed("Delete all of your answers?", stored_ids())
}

fn erase_if_confirmed(question: Str, ids: [Int]) {
  detail = "{ids.size.with_noun("answer", "answers")} will be gone from this browser for good."
  if await dialog.confirm(question, detail: detail, accept: "Delete", is_destructive: true) {
    erase(ids)
  }
}

fn erase(ids: [Int]) {
  // A browser refuses this only if it allows no storage, and then there's nothing to erase.
  for id in ids { _ = Storage.set(:local, key_of(id), none) }
  catch_up()
}
