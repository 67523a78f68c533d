import browser
import icons { Icon }
import widgets/toasts
import ../caret
import ../desk
import ../fixes
import ../revising/restyling { Restyling }
import ../rules/styles { Style }
import ./editor { Editor }
import ./totals { Totals }

pub view Drafting() {
  <section class="drafting">
    <header class="heading">
      <h2>"Draft"</h2>
      <p class="word-count">{desk.checked.categories.size.with_noun("word", "words")}</p>
      <div class="row end">
        <StyleChoice/>
        if caret.warned_sentence is some(position) {
          <button class="small" on.click={Window.scroll_into_view("line-{position}")}>
            "See the original"
          </button>
        }
        <button
          class="ghost small"
          aria-label="Copy"
          disabled={desk.draft.is_blank()}
          on.click={copy_draft()}
        >
          <Icon name={icons.files}/><span class="wide-only">"Copy"</span>
        </button>
        <button
          class="ghost small"
          aria-label="Download"
          disabled={desk.draft.is_blank()}
          on.click={Files.download(File([desk.draft], "draft.txt"))}
        >
          <Icon name={icons.download}/><span class="wide-only">"Download"</span>
        </button>
      </div>
    </header>
    <RestyleButton/>
    <Editor/>
    <Totals/>
  </section>
}

view StyleChoice() {
  <div class="segmented" role="group" aria-label="Citation style">
    for style in Style.all {
      <button
        id="style-{style.name}"
        class="small"
        aria-pressed={desk.style == style}
        on.click={desk.set_style(style)}
      >
        {style.label}
      </button>
    }
  </div>
}

view RestyleButton() {
  live restyling = Restyling(desk.checked, desk.shelf.sources, desk.style)
  live count = @restyling.count()

  if @count > 0 {
    <button
      class="primary small restyle"
      on.click={
        fixes.restyle(@restyling)

        // This button is about to go.
        Window.focus("style-{desk.style.name}")
      }
    >
      "Put {@count.with_noun("citation", "citations")} into {desk.style.label}"
    </button>
  }
}

action copy_draft() {
  skip if running

  if await Clipboard.write(desk.draft) {
    toasts.show("Copied your draft.", kind: :success)
  } else {
    toasts.show("This browser wouldn’t copy it. Try Download instead.", kind: :error)
  }
}
