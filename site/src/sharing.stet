// Copying the link to a house, or to a route through one.
import browser
import widgets/toasts
import ./journey { Journey }
import ./levels { Level }
import ./links
import ./modal { Modal }

data Link { address: Text, title: Text }

// A link that the browser wouldn't put on the clipboard.
var uncopied: Link? = none

// It takes a Level, and not a design, so only a house that has a way out can be sent.
pub action copy_link(level: Level, route: Journey? = none) {
  skip if running

  house = "{window.location.origin}{window.location.pathname}{level.query()}"
  link = if route is some(journey) {
    Link { address: "{house}&route={links.write_route(journey)}", title: "The link to this route" }
  } else {
    Link { address: house, title: "The link to this house" }
  }

  if await Clipboard.write(link.address) {
    toasts.show("{link.title} has been copied.", kind: :success)
  } else {
    @uncopied = link
  }
}

pub view CopyByHand() {
  if @uncopied is some(link) {
    <Modal aria-label={link.title} on.close={@uncopied = none}>
      <label>
        "Copy this link by hand"
        <input readonly autofocus value={link.address} on.mount={element.select()}/>
      </label>
      <button class="primary" on.click={@uncopied = none}>"Done"</button>
    </Modal>
  }
}
