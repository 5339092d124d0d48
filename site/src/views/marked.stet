// One answer as it was marked: the candidate's words, and the ruling on each point.
import ../pack/pack
import ../rules/line_breaks { unbroken }
import ../rules/marking { Answer, point_code }
import ../rules/neighbors { Side }
import ../rules/out_of_step { judgment_in }
import ./labels { SlipTag, Tick, verdict }
import ./out_of_step_note { OutOfStepNote }

// The indexes of the points that decide the boundary on each side.
pub data Highlights { below: List<Int> = [], above: List<Int> = [] }

pub fn Highlights.on(side: Side, points: List<Int>) -> Highlights {
  match side {
    :below => Highlights { below: points }
    :above => Highlights { above: points }
  }
}

pub view Script(answer: Answer, highlights: Highlights) {
  <blockquote class="script">
    for row, line in answer.lines key row {
      <p>
        for place, phrase in line key place {
          if phrase.point is some(index) {
            is_given = answer.rulings[index].is_given
            <span
              class="phrase"
              class.withheld={not is_given}
              class.decides-below={highlights.below.has(index)}
              class.decides-above={highlights.above.has(index)}
            >
              {unbroken(phrase.text)}
            </span>
            <sup
              class={if is_given { "given" } else { "withheld" }}
              role="img"
              aria-label="{point_code(index)} {verdict(is_given)}"
            >
              if is_given { "✓{index + 1}" } else { "✗{index + 1}" }
            </sup>
          } else {
            {unbroken(phrase.text)}
          }
        }
      </p>
    }
  </blockquote>
}

// All three sheets have the same mark scheme, so the Tab key stops for it only on the open one.
pub view Rulings(answer: Answer, highlights: Highlights, is_open: Bool = false) {
  <ol class="rulings">
    for index, ruling in answer.rulings key index {
      point = pack.question(answer.question).points[index]
      (is_below, is_above) = (highlights.below.has(index), highlights.above.has(index))
      <li
        class={if ruling.is_given { "given" } else { "withheld" }}
        class.decides-below={is_below}
        class.decides-above={is_above}
      >
        <Tick is_given={ruling.is_given}/>
        <div class="point">
          <b tabindex={if is_open { 0 }} data-tip="Mark scheme: {unbroken(point.scheme)}">
            "{point_code(index)} {point.title}"
          </b>
          <span class="verdict">{verdict(ruling.is_given)}</span>
          if is_below or is_above { <strong class="deciding">"Deciding"</strong> }
        </div>
        <p>
          if ruling.slip is some(slip) { <SlipTag slip={slip} lost_point={not ruling.is_given}/> }
          <span class="reason">{unbroken(ruling.reason)}</span>
        </p>
        if judgment_in(answer, index) is some(judgment) { <OutOfStepNote judgment={judgment}/> }
      </li>
    }
  </ol>
}
