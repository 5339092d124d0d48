// Whether the window has room for the facets, the table and the comparison all at once.

const small_screen = "(max-width: 999px), (max-height: 519px)"

pub var is_small = Window.matches_media(small_screen)

// On a small screen, the facets are only drawn when she asks for them.
pub var shows_facets = false

pub fn show_facets(is_shown: Bool) { @shows_facets = is_shown and @is_small }

task follow_the_window {
  loop {
    await Window.wait_for(["resize"])
    @is_small = Window.matches_media(small_screen)
    if not @is_small { @shows_facets = false }
  }
}
