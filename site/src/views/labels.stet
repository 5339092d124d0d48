// Small labels that look the same wherever they're shown.
import icons { Icon }
import ../pack/pack
import ../rules/facets { Facet }
import ../rules/marking { Answer, point_code }
import ../rules/slips { Slip }

pub fn verdict(is_given: Bool) -> Str {
  if is_given { "given" } else { "withheld" }
}

pub fn facet_name(facet: Facet) -> Text {
  match facet {
    :question(number) => "Q{number} {pack.question(number).title}"
    :point(number, index, is_given) => "Q{number} {point_code(index)} {verdict(is_given)}"
    :slip(slip) => slip.label
    :mark(mark) => mark.with_noun("mark", "marks")
    :marked_by(false) => "Senior team"
    :marked_by(true) => "Me"
    :out_of_step => "Out of step"
  }
}

pub view Tick(is_given: Bool) {
  <Icon name={if is_given { icons.check } else { icons.x }}/>
}

pub view Mark(answer: Answer) {
  <span class="mark"><b>"{answer.mark()}"</b>"/{answer.rulings.size}"</span>
}

pub view MineTag() { <span class="mine">"Mine"</span> }

pub view SlipTag(slip: Slip, lost_point: Bool) {
  <span
    class="slip"
    class.costly={lost_point}
    data-tip={if lost_point { "Cost a point" } else { "Cost no point" }}
  >
    {slip.label}
  </span>
}
