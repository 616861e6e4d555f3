// The page's own address. This does without Stet's router, which stops the page from starting at an
// address that has a name and password in it.
import browser

// What a link has before its #. It's built from its parts, so it never has a name or password.
pub fn of_page() -> Text {
  place = window.location
  "{place.origin}{place.pathname}{place.search}"
}

// Takes what follows the # out of the address, if there's anything there.
pub fn take_fragment() -> Text? {
  fragment = try window.location.hash.strip_prefix("#")

  // The browser refuses an address that loses the name and password, which `location` leaves out.
  window.history.replace_state(none, "", document.url.cut('#').0)
  fragment.percent_decode() else fragment
}
