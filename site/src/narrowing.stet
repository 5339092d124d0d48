// The examiner's filters, and the answers that they leave. They're kept in the address, so that
// Back retraces her steps and a link can be shared.
import router
import ./pack/pack
import ./rules/choices { read_facets, write_facets }
import ./rules/facets { Facet, Filter }
import ./rules/listing { Listing }
import ./rules/search { search, searchable }
import ./shelf

pub live filter = read_facets(router.query("only") else "", pack.questions)
pub live search_text = router.query("search") else ""
pub live is_filtered = @filter != Filter() or not @search_text.is_blank()

live entries = searchable(shelf.answers)

// The search comes first, so that the facets' counts allow for it.
live found = search(@entries, @search_text)
pub live listing = Listing { answers: @found, filter: @filter }
pub live rows = @listing.rows()

pub fn toggle(facet: Facet) {
  next = if @filter.chosen.has(facet) { @filter.without(facet) } else { @filter.choosing(facet) }
  router.step(router.with_current_query("?only={write_facets(next.chosen)}"))
}

// The name makes a run of keystrokes one step for Back. Emptying the search is a step of its own,
// so that Back restores it.
pub fn search_for(text: Str) {
  name = if text.is_empty() { "" } else { "search" }
  router.step(router.with_current_query("?search={text}"), name: name)
}

pub fn clear_filters() {
  if @is_filtered { router.step(router.with_current_query("?only=&search=")) }
}
