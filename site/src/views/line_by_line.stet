import icons { Icon }
import ../caret
import ../desk
import ../display/lines { Finding, Line, Note, lines_of }
import ../fixes
import ../revising/target { button_for }
import ./editor { TintedText }
import ./evidence { Evidence }

pub view LineByLine() {
  var shows_all = false
  live lines = lines_of(desk.checked, desk.shelf.sources)
  live shown = @lines.filter(line => @shows_all or line.is_notable())
  live warned = @lines.count(line => not line.findings.is_empty())

  <section class="line-by-line">
    <header class="heading">
      <h2>"Line by line"</h2>
      <p class="warned" role="status">
        if @warned > 0 {
          "{@warned} of {@lines.size.with_noun("sentence", "sentences")} to look at"
        }
      </p>
      <label class="end">
        <input type="checkbox" role="switch" checked={edit @shows_all}/>"Show every sentence"
      </label>
    </header>
    if @warned == 0 { <NoWarnings/> }
    <ol tabindex="-1">
      for i, line in @shown key i { <Sentence line={line}/> }
    </ol>
  </section>
}

view NoWarnings() {
  <p class="no-warnings">
    if desk.readings.is_empty() {
      <Icon name={icons.book_open}/>
      "Add a reading, and each of your sentences will be compared with it."
    } else if desk.checked.sentences.is_empty() {
      <Icon name={icons.pen_line}/>
      "Start writing. If a sentence follows a reading too closely, its original will appear here."
    } else {
      <Icon name={icons.feather}/>
      "No close matches were found in the readings on this page."
    }
  </p>
}

view Sentence(line: Line) {
  <li id="line-{line.position}" class.has-caret={caret.warned_sentence == line.position}>
    if line.findings.is_empty() { <p class="plain-line"><TintedText pieces={line.text}/></p> }
    for i, finding in line.findings key i {
      <Evidence comparison={finding.comparison}>
        <Remedies finding={finding} sentence={line.position}/>
      </Evidence>
    }
    for i, note in line.notes key i { <Remark note={note}/> }
  </li>
}

view Remedies(finding: Finding, sentence: Int) {
  <div class="row">
    <button class="small" on.click={fixes.begin(:quote, finding.warning)}>
      <Icon name={icons.quote}/>
      {button_for(finding.comparison.concern).label}
    </button>
    <button class="small" on.click={fixes.begin(:retry, finding.warning)}>
      <Icon name={icons.eye_off}/>"Hide the source and try again"
    </button>
    <button class="ghost small end" on.click={caret.move_to_end_of(sentence)}>
      <Icon name={icons.pen_line}/>"Edit in the draft"
    </button>
  </div>
}

view Remark(note: Note) {
  match note {
    :quoted_from(name) => <p class="note success">
      <Icon name={icons.check}/>"Quoted exactly from {name}, with credit."
    </p>
    :part_not_found(words) => <p class="note muted">
      <Icon name={icons.info}/>
      "Only part of this quotation is in your readings. “{words}” isn’t counted as quoted."
    </p>
    :quotation_not_found => <p class="note muted">
      <Icon name={icons.info}/>
      "This quotation isn’t in your readings word for word, so it isn’t counted as quoted."
    </p>
  }
}
