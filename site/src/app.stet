import ./desk
import ./views/editor { Editor }
import ./views/line_by_line { LineByLine }
import ./views/totals { Totals }

view Page() {
  <div class="page">
    <header class="masthead">
      <hgroup>
        <h1>"In Your " <em>"Own"</em> " Words"</h1>
        <p>"See where your sentences still follow a source too closely."</p>
      </hgroup>
    </header>
    <main>
      <div class="workspace">
        <section class="drafting">
          <header class="heading">
            <h2>"Draft"</h2>
            <p class="word-count">{desk.checked.categories.size.with_noun("word", "words")}</p>
          </header>
          <Editor/>
          <Totals/>
        </section>
        <LineByLine/>
      </div>
    </main>
    <footer class="colophon">
      "Your readings and your draft are kept in this browser, and are never sent anywhere."
    </footer>
  </div>
}
