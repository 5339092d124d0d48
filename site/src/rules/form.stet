// All that the page knows of the form, which is her draft and how it came to be open.
import ./draft { Draft }
import ./saving { Unfinished }

// The answer that's typed above the table. Two candidates may write the same words, so the count of
// her changes tells one from the next.
pub data TypedAnswer { words: Text = "", changes: Int = 0 }

// Why Keep did nothing.
pub type Refusal = has_problems | not_saved

pub data Form {
  draft: Draft,
  // The draft as it was opened or brought back, which tells whether she has any work to lose.
  untouched: Draft,
  is_brought_back: Bool = false,
  was_worked_on_before_reload: Bool = false,
  // The typed answer as it stood when she last opened this form from it.
  source: TypedAnswer? = none,
  // This is from the last time that she pressed Keep.
  refusal: Refusal? = none,
}

pub fn Form.new(draft: Draft, source: TypedAnswer?) -> Form {
  Form { draft, untouched: draft, source }
}

pub fn Form.brought_back(held: Unfinished) -> Form {
  Form {
    ..Form(held.draft, none),
    is_brought_back: true,
    was_worked_on_before_reload: held.is_worked_on,
  }
}

pub fn Form.unfinished(self) -> Unfinished {
  Unfinished { draft: @draft, is_worked_on: @is_worked_on() }
}

pub fn Form.is_untouched(self) -> Bool { @draft == @untouched }

pub fn Form.is_worked_on(self) -> Bool { not @is_untouched() or @was_worked_on_before_reload }

// Whether opening `next` would only start this form again.
pub fn Form.is_for_same_answer(self, next: Draft) -> Bool {
  next.id == @untouched.id
    and next.original == @untouched.original
    and next.words == @untouched.words
}

// Keep clears the typed answer only if the form came from it, and she hasn't changed it since.
pub fn Form.clears_on_keep(self, typed: TypedAnswer) -> Bool { @source == typed }
