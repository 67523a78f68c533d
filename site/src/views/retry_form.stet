import icons { Icon }
import router
import widgets/dialog
import ../desk
import ../display/comparison { Comparison }
import ../fixes
import ../revising/citing { mentions }
import ../revising/retrying { cues_for, finished, warnings_for }
import ../revising/target { Target }
import ../text/prose { Prose }
import ./evidence { Evidence }
import ./quote_form { StaleNotice }

// The field and the source are never on the screen together.
type Stage = writing | too_close(List<Comparison>) | clear

pub view RetryForm(target: Target) {
  var stage = Stage.writing
  var attempt = ""
  var adds_citation = true
  live sentence = finished(target, @attempt, @adds_citation, desk.shelf)
  live has_words = not Prose(@attempt).words.is_empty()

  fn check() {
    if not @has_words { return }
    warnings = warnings_for(target, @sentence, desk.shelf, desk.terms)
    @stage = if warnings.is_empty() { :clear } else { :too_close(warnings) }
  }

  fn accept() {
    fixes.finish(target.replacement(@sentence), "Replaced the sentence.")
  }

  action leave() {
    skip if running

    if not @has_words
        or await dialog.confirm(
          "Discard your new sentence?",
          accept: "Discard",
          decline: "Keep editing",
        ) {
      fixes.cancel()
    }
  }

  task guard_attempt {
    run while @has_words

    await router.ask_before_leaving("Discard your new sentence?")
  }

  <dialog.AlertDialog class="sheet-of-paper closed-book" aria-label="Try again" on.close={leave()}>
    <div class="stack">
      match @stage {
        :writing => <Writing
          target={target}
          attempt={edit @attempt}
          adds_citation={edit @adds_citation}
          on.done={check()}
        />
        :too_close(comparisons) => <StillClose comparisons={comparisons}/>
        :clear => <MeaningCheck target={target} sentence={@sentence}/>
      }
      if @stage is not :writing {
        <figure class="specimen replaced is-unmatched">
          <figcaption>"It will replace"</figcaption><p>{target.replacement(@sentence).removed}</p>
        </figure>
      }
      <StaleNotice/>
      <footer class="row">
        <button class="ghost aside" on.click={leave()}>"Cancel"</button>
        match @stage {
          :writing => <button class="primary" disabled={not @has_words} on.click={check()}>
            "Check it"
          </button>
          :too_close(_) => {
            <button on.click={accept()}>"Use it anyway"</button>
            <button class="primary" autofocus on.click={@stage = :writing}>
              "Hide it and try again"
            </button>
          }
          :clear => {
            <button on.click={@stage = :writing}>"Hide it and revise"</button>
            <button class="primary" autofocus on.click={accept()}>"Put it in my draft"</button>
          }
        }
      </footer>
    </div>
  </dialog.AlertDialog>
}

view Writing(target: Target, edit attempt: Text, edit adds_citation: Bool, on.done) {
  live cues = cues_for(target, desk.terms)
  reading = target.source.reading

  <h2><Icon name={icons.eye_off}/>" The source is hidden"</h2>
  <p class="muted">
    "So is your old sentence. How would you explain that point from {reading.name()} to a friend who hasn’t read it?"
  </p>
  <textarea
    aria-label="Your new sentence"
    autofocus
    value={edit @attempt}
    on.keydown.enter.prevent={on.done()}
  ></textarea>
  if not @cues.is_empty() {
    <p class="cues">
      "Terms that you’re free to use:"
      for i, cue in @cues key i { <mark class="is-term">{cue}</mark> }
    </p>
  }
  if not mentions(@attempt, target.source) {
    <label>
      <input type="checkbox" checked={edit @adds_citation}/>
      "End it with ({target.form(desk.shelf).citation()})"
    </label>
  }
}

view StillClose(comparisons: [Comparison]) {
  <h2>"That’s still close"</h2>
  <p class="muted">
    "Try beginning somewhere else, such as with the result, or with why it matters to you."
  </p>
  for i, comparison in comparisons key i { <Evidence comparison={comparison}/> }
}

view MeaningCheck(target: Target, sentence: Str) {
  <h2><Icon name={icons.feather}/>" No close match in your readings"</h2>
  <p class="muted">
    "The page compares wording, and can’t judge meaning. Is yours still true to the source?"
  </p>
  <figure class="specimen is-quoted"><figcaption>"Yours"</figcaption><p>{sentence}</p></figure>
  <figure class="specimen is-unmatched">
    <figcaption>{target.source.reading.name()}</figcaption><p><i>{target.original()}</i></p>
  </figure>
}
