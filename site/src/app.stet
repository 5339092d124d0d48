import icons { Icon }
import extra/panes { Pane, Panes }
import widgets/tooltips
import ./views/catalog { Catalog }
import ./views/comparison { Comparison }
import ./views/sidebar { Facets }

const layout = [
  Pane { label: "Catalog", least: 200 },
  Pane { label: "Comparison", size: 490, least: 160 },
]

view Page() at "/" {
  <div class="app">
    <header class="masthead">
      <h1><Icon name={icons.check_check}/>"Borderline Answer Finder"</h1>
      <p>"Physics Paper 1 · the senior team’s sample pack · all answers are made up"</p>
    </header>
    <aside aria-label="Filters"><Facets/></aside>
    <main>
      <Panes panes={layout} is_stacked={true}>
        view pane(index) {
          if index == 0 { <Catalog/> } else { <Comparison/> }
        }
      </Panes>
    </main>
    <tooltips.Tooltips/>
  </div>
}
