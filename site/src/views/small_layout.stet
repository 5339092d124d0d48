// On a small screen the table fills the window, and the facets and the comparison open over it.
import icons { Icon }
import widgets/dialog
import ../desk
import ../keys
import ../narrowing
import ../screen
import ./catalog { Catalog }
import ./comparison { Comparison }
import ./sidebar { Facets }

pub view SmallLayout() {
  <main>
    <Catalog/>
    <footer>
      <button class="primary" on.click={screen.show_facets(true)}>
        <Icon name={icons.list_filter}/>"Filters"
      </button>
    </footer>
  </main>
  if desk.opened is some(answer) {
    <Cover
      label="Answer {answer.id} and its neighbors"
      way_out="Back to the table"
      on.close={desk.close()}
    >
      <Comparison/>
    </Cover>
  }
  if screen.shows_facets {
    <Cover
      label="Facets"
      way_out="Show {narrowing.rows.size.with_noun("answer", "answers")}"
      on.close={screen.show_facets(false)}
    >
      <Facets/>
    </Cover>
  }
}

view Cover(label: Str, way_out: Str, on.close, children: view()) {
  <dialog.Sheet
    side={:bottom}
    class="cover"
    aria-label={label}
    on.close={on.close()}
    on.keydown={keys.press(event)}
  >
    <div class="contents">children()</div>
    <footer><button class="primary" autofocus on.click={on.close()}>{way_out}</button></footer>
  </dialog.Sheet>
}
