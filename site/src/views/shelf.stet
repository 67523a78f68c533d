import icons { Icon }
import widgets/combobox { MultiSelect, Option }
import ../desk
import ../rules/sources { Reading, Source }
import ../rules/styles { Form, ambiguous_forms }
import ./reading_form { ReadingForm }

// No saved reading has this id, so saving it adds a new one.
const blank_reading = Reading { id: 0, author: "", text: "" }

pub view Shelf() {
  var open: Reading? = none
  live ambiguous = ambiguous_forms(desk.shelf.sources, desk.style)

  <div class="shelf">
    <section>
      <header class="heading">
        <h2>"Readings"</h2>
        if desk.has_example_readings { <p>"These two are made up, to show how the page works."</p> }
      </header>
      <ul tabindex="-1">
        for source in desk.shelf.sources key source.reading.id {
          <ReadingCard source={source} on.open={@open = source.reading}/>
        }
        <li class="add">
          <button on.click={@open = blank_reading}>
            <Icon name={icons.clipboard_paste}/>"Add a reading"
          </button>
        </li>
      </ul>
      for i, form in @ambiguous key i { <Ambiguity form={form}/> }
    </section>
    <Terms/>
  </div>
  if @open is some(reading) {
    <ReadingForm key={reading.id} reading={reading} on.close={@open = none}/>
  }
}

view ReadingCard(source: Source, on.open) {
  reading = source.reading

  <li class="reading">
    <button class="plain" aria-label="Open {reading.name()}" on.click={on.open()}>
      <b>
        if reading.title.is_empty() { {reading.name()} } else { {reading.title} }
      </b>
      <small>"{reading.name()} · {source.prose.words.size.with_noun("word", "words")}"</small>
      <span class="opening">{reading.text.first_chars(200)}</span>
    </button>
    <button
      class="ghost icon small"
      aria-label="Remove {reading.name()}"
      on.click={desk.remove_reading(reading)}
    >
      <Icon name={icons.x}/>
    </button>
  </li>
}

view Ambiguity(form: Form) {
  <p class="ambiguity alert warning" role="status">
    "In {form.style.label}, the page can’t tell your readings apart by ({form.citation()}). "
    match form.style {
      :apa => "Give them different years, such as 2020a and 2020b."
      :mla => "Give them different titles."
    }
  </p>
}

view Terms() {
  <section class="terms">
    <header class="heading">
      <h2>"Technical terms"</h2>
      <p>"These never count as copying."</p>
    </header>
    <MultiSelect
      aria-label="Technical terms"
      placeholder="Add a term, then Enter"
      allows_custom={true}
      options={[]}
      chosen={desk.terms.map(term => Option { value: term, label: term })}
      on.change={desk.set_terms(value.map(option => option.value))}
    />
  </section>
}
