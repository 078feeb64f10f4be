// Sends a piece to someone, as a link that holds the whole of it.
import browser
import icons { Icon }
import widgets/toasts
import ./showing

pub view ShareButton() {
  <button on.click={await copy_link()}><Icon name={icons.send}/>"Copy a link"</button>
}

fn copy_link() {
  link = "{window.origin}{window.location.pathname}?tune={showing.piece.encode()}"
  if await Clipboard.write(link) {
    toasts.show("Link copied, and ready to send.", kind: :success)
  } else {
    // On a line of its own, the link is all that a triple click selects.
    toasts.show("The browser wouldn't copy it, so here it is:\n{link}", kind: :error, duration: 0s)
  }
}
