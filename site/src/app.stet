import icons { Icon }
import site
import extra/panes { Pane, Panes }
import widgets/dialog
import widgets/tooltips
import ./drafting
import ./holding
import ./keys
import ./screen
import ./shelf
import ./views/catalog { Catalog }
import ./views/comparison { Comparison }
import ./views/help { Help }
import ./views/marking_form { BackToForm, MarkingForm }
import ./views/sidebar { Facets }
import ./views/small_layout { SmallLayout }

// The built site works in any folder.
const config = site.Config { base: "./" }

// No answer is saved except by Keep, or deleted except by the function that asks first.
claim never uses Storage.set except [shelf.save, shelf.erase, holding.hold_form]
claim never uses shelf.save except [shelf.save_or_ask]
claim never uses shelf.save_or_ask except [drafting.keep]
claim never uses shelf.erase except [shelf.erase_if_confirmed]

// A newer version is replaced only once she has said yes to that very one.
claim before shelf.save(_, _, said_yes_to) {
  said_yes_to is none or any shelf.may_replace(newer) returned true { said_yes_to == newer }
}

const layout = [
  Pane { label: "Catalog", least: 240 },
  Pane { label: "Comparison", size: 480, least: 160 },
]

view Page() {
  <div class="app" on.keydown={keys.press(event)}>
    <header class="masthead">
      <h1><Icon name={icons.check_check}/>"Borderline Answer Finder"</h1>
      <p>"Physics Paper 1 · the senior team’s sample pack · all answers are made up"</p>
      <button class="plain" aria-label="Help" on.click={keys.show_help(true)}>
        <Icon name={icons.circle_question_mark}/><span>"Help"</span>
      </button>
    </header>
    if screen.is_small { <SmallLayout/> } else { <WideLayout/> }
    if keys.shows_help { <Help on.close={keys.show_help(false)}/> }
    <dialog.ConfirmDialog/>
    <tooltips.Tooltips/>
  </div>
}

view WideLayout() {
  <aside aria-label="Filters"><Facets/></aside>
  <main>
    <Panes panes={layout} is_stacked={true}>
      view pane(index) {
        if index == 0 {
          <Catalog/>
        } else if drafting.is_shown {
          <MarkingForm/>
        } else {
          <Comparison/>
        }
      }
    </Panes>
    if drafting.is_put_aside {
      <footer>"The answer that you’re marking hasn’t been kept yet."<BackToForm/></footer>
    }
  </main>
}
