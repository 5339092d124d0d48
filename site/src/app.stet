import icons { Icon }
import widgets/tooltips
import ./views/catalog { Catalog }

view Page() at "/" {
  <div class="app">
    <header class="masthead">
      <h1><Icon name={icons.check_check}/>"Borderline Answer Finder"</h1>
      <p>"Physics Paper 1 · the senior team’s sample pack · all answers are made up"</p>
    </header>
    <main><Catalog/></main>
    <tooltips.Tooltips/>
  </div>
}
