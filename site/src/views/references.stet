import browser
import icons { Icon }
import widgets/toasts
import ../desk
import ../references/listing { list_text, reference_list }
import ../references/strangers { strangers_in }

pub view References() {
  live entries = reference_list(desk.checked, desk.shelf.sources, desk.style)
  live strangers = strangers_in(desk.checked, desk.shelf.sources)

  <section class="references">
    <header class="heading">
      <h2>{desk.style.heading}</h2>
      <button
        class="ghost small end"
        aria-label="Copy {desk.style.heading}"
        disabled={@entries.is_empty()}
        on.click={copy_list(list_text(@entries, desk.style))}
      >
        <Icon name={icons.files}/>"Copy"
      </button>
    </header>
    if @entries.is_empty() {
      <p class="muted">"A reading is listed here once you quote it or name its author."</p>
    } else {
      <ul class="entries">
        for entry in @entries { <li>{entry.text}</li> }
      </ul>
    }
    if not @strangers.is_empty() {
      <div class="strangers">
        <h3>"Not among your readings"</h3>
        <ul>
          for cited in @strangers { <li>{cited}</li> }
        </ul>
      </div>
    }
  </section>
}

action copy_list(text: Text) {
  skip if running

  if await Clipboard.write(text) {
    toasts.show("Copied the list.", kind: :success)
  } else {
    toasts.show("This browser wouldn’t copy it. Select the list and copy that.", kind: :error)
  }
}
