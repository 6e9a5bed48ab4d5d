// The page's own address, which may have come with a link to a glacier.
import browser
import url
import ./rules/links

// This has the path, and no query or fragment.
pub fn of_page() -> Text { "{window.origin}{window.location.pathname}" }

// Gives what the address has for a glacier's number, if anything. That's taken out of the address,
// so that a reload doesn't follow it again.
pub fn take_link() -> Text? {
  query = try window.location.search.strip_prefix("?")
  value = try url.find_param(query, links.parameter)
  window.history.replace_state(window.history.state, "", of_page())
  value
}
