// On a small screen the table fills the window, and everything else opens over it.
import icons { Icon }
import widgets/dialog
import ../desk
import ../drafting
import ../keys
import ../narrowing
import ../screen
import ./catalog { Catalog }
import ./comparison { Comparison }
import ./marking_form { BackToForm, MarkingForm }
import ./sidebar { Facets }

pub view SmallLayout() {
  <main>
    <Catalog/>
    <footer>
      <button class="primary" on.click={screen.show_facets(true)}>
        <Icon name={icons.list_filter}/>"Filters"
      </button>
      if drafting.is_put_aside and desk.opened is none { <BackToForm/> }
    </footer>
  </main>
  if desk.opened is some(answer) {
    <Cover
      label="Answer {answer.id} and its neighbors"
      way_out="Back to the table"
      leads_to_form={drafting.is_put_aside}
      on.close={desk.close()}
    >
      <Comparison/>
    </Cover>
  }
  if drafting.is_shown {
    <Cover label="Your marking" way_out="Back to the table" on.close={desk.close()}>
      <MarkingForm/>
    </Cover>
  }
  if screen.shows_facets {
    <Cover
      key={screen.times_asked}
      label="Facets"
      way_out="Show {narrowing.rows.size.with_noun("answer", "answers")}"
      on.close={screen.show_facets(false)}
    >
      <Facets/>
    </Cover>
  }
}

view Cover(label: Str, way_out: Str, on.close, children: view(), leads_to_form: Bool = false) {
  <dialog.Sheet
    side={:bottom}
    class="cover"
    aria-label={label}
    on.close={on.close()}
    on.keydown={keys.press(event)}
  >
    <div class="contents">children()</div>
    <footer>
      <button class.primary={not drafting.is_shown} autofocus on.click={on.close()}>
        {way_out}
      </button>
      if leads_to_form { <BackToForm/> }
    </footer>
  </dialog.Sheet>
}
