// Whether the window has room for the facets, the table and the comparison all at once.

const small_screen = "(max-width: 999px), (max-height: 519px)"

pub var is_small = Window.matches_media(small_screen)

// On a small screen, the facets are only drawn when she asks for them.
pub var shows_facets = false

// They're drawn afresh each time that she asks, in case an answer has since opened over them.
pub var times_asked = 0

pub fn show_facets(is_shown: Bool) {
  @shows_facets = is_shown and @is_small
  if @shows_facets { @times_asked += 1 }
}

task follow_the_window {
  loop {
    await Window.wait_for(["resize"])
    @is_small = Window.matches_media(small_screen)
    if not @is_small { @shows_facets = false }
  }
}
