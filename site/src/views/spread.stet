// All of a question's samples as dots, in a heap for each mark, with the three on show picked out.
import ../desk
import ../pack/pack
import ../rules/boundary { Boundary }
import ../rules/line_breaks { unbroken }

pub view Spread(boundary: Boundary) {
  open = boundary.answer

  <div
    class="spread"
    role="group"
    aria-label="The senior team’s answers to Q{open.question}, by mark"
  >
    <p><span>"Samples by mark"</span><span>"(senior team only)"</span></p>
    for mark in 0..=open.rulings.size {
      <div class="heap">
        <div class="dots">
          for answer in pack.answers if answer.question == open.question and answer.mark() == mark {
            // The table has these answers too, so the Tab key doesn't stop at each dot.
            <button
              class="plain dot"
              class.current={answer.id == open.id}
              class.below={answer.id == boundary.neighbor(:below)?.id}
              class.above={answer.id == boundary.neighbor(:above)?.id}
              tabindex="-1"
              aria-label="Go to answer {answer.id}"
              data-tip="{answer.id}: {unbroken(answer.words(line_break: "; "))}"
              on.click={desk.open(answer.id)}
            ></button>
          }
        </div>
        <span>"{mark}"</span>
      </div>
    }
  </div>
}
