// Makes a link to the open pole, and opens a pole that arrives in one.
import browser
import icons { Icon }
import router
import widgets/dialog
import widgets/toasts
import ../link
import ../state/poles

pub view ShareButton() {
  var address: Text? = none

  task open_link {
    restart on router.fragment()

    if router.fragment().is_empty() { return }
    if link.decode(router.fragment()) is some(pole) {
      poles.receive(pole)
      toasts.show("Opened {poles.pole.name} from the link.")
    } else {
      toasts.show(
        "That link is damaged, so this isn’t the pole that was sent.",
        kind: :error,
        duration: 0s,
      )
    }

    // Otherwise a reload would bring back a pole that has since been changed or deleted.
    router.replace("/")
  }

  <button
    on.click={@address = "{window.origin}{window.location.pathname}#{link.encode(poles.pole)}"}
  >
    <Icon name={icons.share_2}/>"Share"
  </button>
  if @address is some(address) {
    <LinkDialog address={address} on.close={@address = none}/>
  }
}

view LinkDialog(address: Str, on.close) {
  var notice = ""

  action copy_link() {
    skip if running

    @notice = if await Clipboard.write(address) {
      "Copied."
    } else {
      "This browser wouldn’t copy it. Select the link above."
    }
  }

  <dialog.Dialog class="stack" aria-label="Share this pole" on.close={on.close()}>
    <h2>"Share this pole"</h2>
    <p>"Whoever opens this link gets a copy of the signs, holidays and grace as they are now."</p>
    <input aria-label="Link" readonly value={address}/>
    <footer class="row">
      <span role="status">{@notice}</span>
      <button class="end" on.click={on.close()}>"Close"</button>
      <button class="primary" autofocus on.click={copy_link()}>"Copy the link"</button>
    </footer>
  </dialog.Dialog>
}
