// A link is the page's address, with a feat's text after the #. No server is sent that part.
import browser
import router
import ./feat { Feat }
import ./screens

pub fn link_to(feat: Feat) -> Text {
  "{window.location.origin}{window.location.pathname}#{feat.write()}"
}

// A link that's opened in a tab which has the page already doesn't reload it.
task follow_links {
  restart on router.fragment()

  text = router.fragment()
  if text.is_empty() { return }

  // A reload mustn't bring back a line that has been removed since.
  router.replace("/")
  screens.open_link(text)
}
