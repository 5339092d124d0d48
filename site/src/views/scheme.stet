// A question's mark scheme as text on the page, since a tap doesn't bring up a tooltip.
import icons { Icon }
import ../rules/line_breaks { unbroken }
import ../rules/marking { Question, point_code }

// This outlives the views, which a phone removes each time that she goes back to the table.
var is_shown = false

pub view SchemeButton() {
  <button class="link" aria-expanded={@is_shown} on.click={@is_shown = not @is_shown}>
    "Mark scheme"<Icon name={if @is_shown { icons.chevron_up } else { icons.chevron_down }}/>
  </button>
}

pub view Scheme(question: Question) {
  if @is_shown {
    <dl class="scheme">
      for index, point in question.points key index {
        <div><dt>"{point_code(index)} {point.title}"</dt><dd>{unbroken(point.scheme)}</dd></div>
      }
    </dl>
  }
}
