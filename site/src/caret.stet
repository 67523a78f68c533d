// Ties the draft to the list beside it, by the sentence that the caret is in.
import browser
import ./desk
import ./text/sentences { bounds_of }

// In bytes.
var offset: Int? = none

// The draft up to where the page last moved the caret.
pub var text_before_jump = ""

// The position of the caret's sentence, if that has a warning.
pub live warned_sentence: Int? = find_warned_sentence()

fn find_warned_sentence() -> Int? {
  at = try @offset
  review = desk.checked
  position =
    try review.sentences.find_last_where(sentence => review.draft.words[sentence.start].start <= at)
  sentence = review.sentences[position]
  if review.warnings.any(warning => sentence.has(warning.links[0].draft)) { position } else { none }
}

pub fn follow_selection(selection: (Int, Int)?) { @offset = selection?.1 }

// A click doesn't say where it put the caret, so this asks the field, which counts in UTF-16.
pub fn follow_click(click: PointerEvent) {
  field = browser.event_of(click.handle)?.target?.as<HTMLTextAreaElement>() else return
  @offset = String.slice(desk.draft, 0, field.selection_end).size
}

pub fn move_to_end_of(sentence: Int) {
  (_, end) = bounds_of(desk.checked.draft, desk.checked.sentences[sentence])
  @offset = end
  @text_before_jump = desk.draft[..end]
  Window.place_caret("draft", @text_before_jump)
  Window.focus("draft")
  Window.scroll_into_view("landing")
}
