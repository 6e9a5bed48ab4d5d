// The button that copies this glacier's link, and what came of pressing it.
import browser
import ./address
import ./rules/links
import ./stray_click
import ./world

// A test's browser never refuses to copy, so the clipboard is behind a port that a test can answer.
pub port Copier {
  write(text: Str) within forever -> copied | refused
}

pub data BrowserCopier {}

pub BrowserCopier is Copier {
  fn write(self, text: Str) -> Copier.write {
    if await Clipboard.write(text) { :copied } else { :refused }
  }
}

type Outcome = copied | refused(link: Text)

pub view CopyLink() {
  var outcome: Outcome? = none

  action copy_link() {
    restart if running

    link = links.link_to(address.of_page(), world.number)
    @outcome = none
    @outcome = if await Copier.write(link) is :copied { :copied } else { :refused(link) }
  }

  <button on.click={copy_link()}>"Copy link"</button>
  <div class="copy-outcome" role="status">
    if @outcome is some(outcome) {
      // This comes at the very foot of the notebook, where it would be out of sight.
      <p on.mount={element.scroll_into_view(block: :nearest)}>
        match outcome {
          :copied => "Link copied."
          :refused(link) => {
            <span>"Copy this link by hand:"</span>
            // A click selects all of it.
            <span class="shown-link" data-touch={stray_click.sent}>{link}</span>
          }
        }
      </p>
    }
  </div>
}
