import ../desk
import ../display/tints { Tinted, tint_draft }

// The draft is a plain textarea, so typing, undo and spell checking all work as usual. Its
// highlights are on a copy of the text that lies exactly behind it.
pub view Editor() {
  live tinted = tint_draft(desk.checked)

  <div class="paper">
    <div class="layers">
      <div class="backdrop" aria-hidden="true"><TintedText pieces={@tinted}/>"\n"</div>
      <textarea
        id="draft"
        aria-label="Your draft"
        placeholder="Write your assignment here, or paste it in."
        value={desk.draft}
        on.input={desk.set_draft(value)}
      ></textarea>
    </div>
  </div>
}

pub view TintedText(pieces: [Tinted]) {
  for i, piece in pieces key i {
    if piece.category == :unmatched {
      {piece.text}
    } else {
      <mark class="is-{piece.category.name}">{piece.text}</mark>
    }
  }
}
