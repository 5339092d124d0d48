// Small labels that look the same wherever they're shown.
import ../rules/marking { Answer }
import ../rules/slips { Slip }

pub fn verdict(is_given: Bool) -> Str {
  if is_given { "given" } else { "withheld" }
}

pub view Mark(answer: Answer) {
  <span class="mark"><b>"{answer.mark()}"</b>"/{answer.rulings.size}"</span>
}

pub view SlipTag(slip: Slip, lost_point: Bool) {
  <span
    class="slip"
    class.costly={lost_point}
    data-tip={if lost_point { "Cost a point" } else { "Cost no point" }}
  >
    {slip.label}
  </span>
}
