// Decides whether one of her answers has been kept again since she saw it.
import ./marking { Answer }

// This compares the whole answer, since an older build stores no version, and so two of its Keeps
// may differ only in what they say. Both have to be `as_stored`. If none was seen, any is a change.
pub fn has_changed(latest: Answer, seen: Answer?) -> Bool { latest != seen }

// Being out of step depends on the other answers and isn't stored, so it's no change to this one.
pub fn as_stored(answer: Answer) -> Answer { Answer { ..answer, is_out_of_step: false } }

// A held form can't have the whole answer that it edits, since that has the candidate's words. So
// after a reload, the answer is found again by its version. If not, it has changed or gone.
pub fn find_version(kept: [Answer], id: Int, version: Text?) -> Answer? {
  copy kept.first_where(answer => answer.id == id and answer.version == version)
}
