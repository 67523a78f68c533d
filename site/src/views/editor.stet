import ../caret
import ../desk
import ../display/tints { Tinted, tint_draft }

// The draft is a plain textarea, so typing, undo and spell checking all work as usual. Its
// highlights are on a copy of the text that lies exactly behind it.
pub view Editor() {
  live tinted = tint_draft(desk.checked)

  <div class="paper">
    <div class="layers">
      <div class="backdrop" aria-hidden="true"><TintedText pieces={@tinted}/>"\n"</div>
      // A browser won't scroll to a caret that a script has moved, so this marks the place.
      <div class="ruler">{caret.text_before_jump}<span id="landing">"|"</span></div>
      <textarea
        id="draft"
        aria-label="Your draft"
        placeholder="Write your assignment here, or paste it in."
        value={desk.draft}
        on.input={
          desk.set_draft(value)
          caret.follow_selection(event.selection)
        }
        on.keyup={caret.follow_selection(event.selection)}
        on.mouseup={caret.follow_click(event)}
      ></textarea>
    </div>
  </div>
}

pub view TintedText(pieces: [Tinted]) {
  for i, piece in pieces key i {
    if piece.category == :unmatched {
      {piece.text}
    } else {
      <mark class="is-{piece.category.name}">{piece.text}</mark>
    }
  }
}
