// The bar above the table, which says what's listed and why.
import icons { Icon }
import ../desk
import ../drafting
import ../narrowing
import ../rules/choices { token }
import ../shelf
import ./labels { facet_name }

pub view Toolbar() {
  <div id="toolbar" class="toolbar" tabindex="-1">
    <p class="total" role="status">
      <b>"{narrowing.rows.size}"</b>" of {shelf.answers.size} answers"
    </p>
    for facet in narrowing.filter.chosen key token(facet) {
      <Chip label={facet_name(facet)} on.remove={narrowing.toggle(facet)}/>
    }
    if not narrowing.search_text.is_blank() {
      <Chip label="“{narrowing.search_text.trim()}”" on.remove={narrowing.search_for("")}/>
    }
    if narrowing.is_filtered {
      <button class="link" on.click={narrowing.clear_filters()}>"Clear all"</button>
    }
    <div class="typed">
      <div class="input match">
        <Icon name={icons.pen_line}/>
        <input
          id="match"
          type="search"
          aria-label="The answer you’re marking"
          placeholder="Type the answer you’re marking, to find its closest precedent"
          autocomplete="off"
          spellcheck="false"
          value={desk.typed_answer.words}
          on.input={desk.rank_by(value)}
          on.keydown={leave_on_escape(event)}
        />
      </div>
      <button on.click={drafting.mark_typed_answer()}>"Mark this answer"</button>
    </div>
  </div>
}

// The browser would wipe the field, for good. This gives her the shortcuts back instead.
fn leave_on_escape(event: KeyEvent) {
  if event.key != "Escape" { return }
  event.prevent_default()
  Window.focus("toolbar")
}

view Chip(label: Str, on.remove) {
  <button class="plain chosen" aria-label="Remove {label}" on.click={on.remove()}>
    <span>{label}</span><Icon name={icons.x}/>
  </button>
}
