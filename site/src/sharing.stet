// Copying the link to a house, or to a route through one.
import browser
import widgets/toasts
import ./address
import ./journey { Journey }
import ./level { Level }
import ./modal { Modal }

data Link { address: Text, title: Text }

// A link that the browser wouldn't put on the clipboard.
var uncopied: Link? = none

// It takes a Level, and not a design, so only a house that has a way out can be sent.
pub action copy_link(level: Level, route: Journey? = none) {
  skip if running

  link = Link {
    address: address.link_to(level, route),
    title: if route is none { "The link to this house" } else { "The link to this route" },
  }

  if await Clipboard.write(link.address) {
    toasts.show("{link.title} has been copied.", kind: :success)
  } else {
    @uncopied = link
  }
}

pub view CopyByHand() {
  if @uncopied is some(link) {
    <Modal aria-label={link.title} on.close={@uncopied = none}>
      <label>
        "Copy this link by hand"
        <input readonly autofocus value={link.address} on.mount={element.select()}/>
      </label>
      <button class="primary" on.click={@uncopied = none}>"Done"</button>
    </Modal>
  }
}
