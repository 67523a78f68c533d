import widgets/dialog
import widgets/toasts
import ./desk
import ./fixes
import ./views/drafting { Drafting }
import ./views/line_by_line { LineByLine }
import ./views/quote_form { QuoteForm }
import ./views/references { References }
import ./views/retry_form { RetryForm }
import ./views/shelf { Shelf }

view Page() {
  <div class="page">
    <header class="masthead">
      <hgroup>
        <h1>"In Your " <em>"Own"</em> " Words"</h1>
        <p>"See where your sentences still follow a source too closely."</p>
      </hgroup>
      if desk.is_empty {
        <button on.click={desk.load_example()}>"Show an example"</button>
      } else if desk.is_example {
        <button class="primary" on.click={desk.clear()}>"Start my own"</button>
      } else {
        <button on.click={start_over()}>"Start over"</button>
      }
    </header>
    <main class.out-of-sight={fixes.hides_sources}>
      <Shelf/>
      <div class="workspace">
        <div class="writing"><Drafting/><References/></div>
        <LineByLine/>
      </div>
    </main>
    <footer class="colophon">
      "Your readings and your draft are kept in this browser, and are never sent anywhere."
    </footer>
    if fixes.current is some(fix) {
      match fix.remedy {
        :quote => <QuoteForm target={fix.target}/>
        :retry => <RetryForm target={fix.target}/>
      }
    }
    <dialog.ConfirmDialog/>
    <toasts.ToastList/>
  </div>
}

action start_over() {
  skip if running

  detail = "Your draft, your readings and your terms will be erased from this browser."
  if await dialog.confirm(
    "Start a new assignment?",
    detail: detail,
    accept: "Erase everything",
    is_destructive: true,
  ) {
    desk.clear()
  }
}
