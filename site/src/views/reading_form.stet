import icons { Icon }
import router
import uploads
import widgets/dialog
import ../desk
import ../rules/sources { Reading, Source }
import ../rules/styles { Form }
import ../text/prose { Prose }

pub view ReadingForm(reading: Reading, on.close) {
  var edited = reading
  var problem = ""
  live is_organization = @edited.author_kind == :organization
  live finished = Reading {
    ..@edited,
    author: @edited.author.trim(),
    author_kind: if @is_organization { :organization } else { :people },
    short_name: if @is_organization { @edited.short_name.trim() } else { "" },
    year: @edited.year.trim(),
    title: @edited.title.trim(),
    published_in: @edited.published_in.trim(),
  }

  fn save() {
    if @edited.text.is_blank() {
      complain("Paste in the reading’s text.", "reading-text")
    } else if Prose(@edited.author).words.is_empty() {
      complain("Name the author, so that quotations can be credited.", "reading-author")
    } else {
      desk.save_reading(reading, @finished)
      on.close()
    }
  }

  fn complain(message: Str, field: Str) {
    @problem = message
    Window.focus(field)
  }

  action leave() {
    skip if running

    if @edited == reading
        or await dialog.confirm(
          "Discard what you’ve entered?",
          accept: "Discard",
          decline: "Keep editing",
        ) {
      await on.close()
    }
  }

  task guard_entries {
    run while @edited != reading

    await router.ask_before_leaving("Discard what you’ve entered?")
  }

  // The file's text goes after whatever is there, so that nothing that was pasted is lost.
  action read_file(file: File) {
    queue if running

    text = await Files.read_text(file) else ""
    if text.is_blank() or text.starts_with("%PDF") or text.starts_with(`{\rtf`) {
      @problem =
        "That file has no plain text. For a PDF or a Word file, copy its text and paste it here."
      return
    }

    @problem = ""
    @edited.text = "{@edited.text}\n\n{text}".trim()
  }

  <dialog.AlertDialog class="sheet-of-paper" aria-label="Reading" on.close={leave()}>
    <form on.submit={save()} on.input={@problem = ""}>
      <h2>
        if reading.text.is_empty() { "New reading" } else { {reading.name()} }
      </h2>
      <uploads.DropZone on.files={for file in value { read_file(file) }}>
        <label>
          "Text"
          <textarea
            id="reading-text"
            autofocus
            placeholder="Paste the reading here."
            value={edit @edited.text}
          ></textarea>
        </label>
      </uploads.DropZone>
      <div class="details">
        <label>
          "Author" <input id="reading-author" placeholder="Name" value={edit @edited.author}/>
        </label>
        <label class="year">"Year" <input placeholder="Optional" value={edit @edited.year}/></label>
      </div>
      <div class="details">
        <label class="kind">
          <input
            type="checkbox"
            checked={@is_organization}
            on.change={@edited.author_kind = if checked { :organization } else { :people }}
          />
          "The author is an organization"
        </label>
        if @is_organization {
          <label>
            "Short name" <input placeholder="Optional" value={edit @edited.short_name}/>
          </label>
        }
      </div>
      <div class="details">
        <label>"Title" <input placeholder="Optional" value={edit @edited.title}/></label>
        <label>
          "Published in" <input placeholder="Optional" value={edit @edited.published_in}/>
        </label>
      </div>
      <Preview reading={Reading { ..@finished, text: "" }}/>
      if not @problem.is_empty() { <p class="alert danger" role="alert">{@problem}</p> }
      <footer>
        <uploads.FileButton
          class="ghost aside"
          accept=".txt,.md,text/plain"
          on.files={for file in value { read_file(file) }}
        >
          <Icon name={icons.file_text}/>"Open a text file"
        </uploads.FileButton>
        <button type="button" on.click={leave()}>"Cancel"</button>
        <button class="primary">"Save reading"</button>
      </footer>
    </form>
  </dialog.AlertDialog>
}

view Preview(reading: Reading) {
  live others = desk.readings
    .filter(other => other.id != reading.id)
    .map(other => Source(Reading { ..other, text: "" }))
  live citation = Form(Source(reading), @others + [Source(reading)], desk.style).citation()

  <small class="preview muted" role="status">
    if Prose(reading.author).words.is_empty() {
      "Write the authors as “Jin Lee and Priya Rao”, or as “Lee, Jin; Rao, Priya”."
    } else {
      "In {desk.style.label}, this is cited as "
      <b>"({@citation})"</b>"."
    }
  </small>
}
