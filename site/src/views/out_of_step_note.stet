// The note beside one of her points, with a way to open each answer that went the other way.
import icons { Icon }
import ../desk
import ../pack/pack
import ../rules/out_of_step { Judgment }
import ../shelf
import ./labels { MineTag }

pub view OutOfStepNote(judgment: Judgment) {
  opposed = judgment.opposed_by(pack.answers, shelf.mine)
  first = opposed.first() else return
  marker = if first.is_mine() { "You" } else { "The senior team" }

  <p class="out-of-step" role="status">
    <Icon name={icons.triangle_alert}/>
    <strong>"Out of step."</strong>
    " {marker} {if judgment.is_given { "withheld" } else { "gave" }} it in"
    for answer in opposed {
      " "
      <button class="link" on.click={desk.open_precedent(answer.id)}>
        "{answer.id}"
        if answer.is_mine() { " "<MineTag/> }
      </button>
    }
  </p>
}
