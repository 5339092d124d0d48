// Decides whether one of her answers has changed since she saw it, as when another tab keeps it
// again.
import ./marking { Answer }

// This compares the whole answer, since an older build stores no version, and so its Keep leaves
// the version as it was. Both answers have to be `as_stored`. If none was seen, any is a change.
pub fn has_changed(latest: Answer, seen: Answer?) -> Bool { latest != seen }

// Whether an answer is out of step depends on the others and isn't stored, so that's no change to
// it.
pub fn as_stored(answer: Answer) -> Answer { Answer { ..answer, is_out_of_step: false } }

// A held form can't have the whole answer that it edits, since that has the candidate's words. So
// after a reload, the answer is found again by its version. If it isn't found, it has changed or
// gone.
pub fn find_version(kept: [Answer], id: Int, version: Text?) -> Answer? {
  copy kept.first_where(answer => answer.id == id and answer.version == version)
}
