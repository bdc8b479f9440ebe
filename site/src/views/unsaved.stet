// Warns of changes that the browser wouldn't save. It can't be dismissed while they're at risk.
import browser
import ../saved

// The router's own question would come at every link too, and those lose nothing.
fn ask_before_closing() { window.on_beforeunload(closing => closing.prevent_default()) }

pub view Unsaved() {
  <div
    class="alert danger heading unsaved screen-only"
    role="alert"
    on.mount={ask_before_closing()}
  >
    <p>
      "Your changes couldn't be saved on this device. "
      "Before you close this tab, try again or download your cuts."
    </p>
    <button on.click={saved.try_again()}>"Try again"</button>
  </div>
}
