import widgets/dialog
import ../desk
import ../fixes
import ../revising/losses { Loss, loss_from }
import ../revising/quoting { Extent, extents_for, quote }
import ../revising/target { Target }

table label(extent: Extent) -> Str {
  :matched_words  => "Matched words"
  :whole_sentence => "Whole sentence"
}

pub view QuoteForm(target: Target) {
  live extents = extents_for(target, desk.shelf)
  var extent = @extents[0]
  var page = ""
  live loss = loss_from(target, @extent, desk.shelf)
  live revision = quote(target, @extent, @page, desk.shelf)

  <dialog.Dialog class="sheet-of-paper" aria-label="Quote it" on.close={fixes.cancel()}>
    <form on.submit={fixes.finish(@revision, "Quoted {target.source.reading.name()}.")}>
      <h2>"Quote {target.source.reading.name()}"</h2>
      <div class="choices">
        <label>"Page" <input placeholder="Optional" size="8" autofocus value={edit @page}/></label>
        if @extents.size > 1 {
          <div class="segmented" role="group" aria-label="How much to quote">
            for choice in @extents {
              <button type="button" aria-pressed={@extent == choice} on.click={@extent = choice}>
                {label(choice)}
              </button>
            }
          </div>
        }
      </div>
      <LossNotice loss={@loss}/>
      <figure class="specimen is-unmatched">
        <figcaption>"Now"</figcaption><p>{@revision.removed}</p>
      </figure>
      <figure class="specimen is-quoted">
        <figcaption>"With the quotation"</figcaption><p>{@revision.added}</p>
      </figure>
      <StaleNotice/>
      <footer>
        <button type="button" on.click={fixes.cancel()}>"Cancel"</button>
        <button class="primary">"Put it in my draft"</button>
      </footer>
    </form>
  </dialog.Dialog>
}

view LossNotice(loss: Loss) {
  if loss != (Loss {}) {
    <div class="alert warning loss" role="alert">
      if loss.takes_rest {
        <p>"The rest of your sentence will go, not just the matched words."</p>
      }
      for i, words in loss.own key i { <p>"You’ll lose your words “{words}”."</p> }
      for i, words in loss.removed key i { <p>"You’ll lose your quotation “{words}”."</p> }
      for i, words in loss.spoiled key i {
        <p>"Your quotation “{words}” will no longer count as quoted."</p>
      }
    </div>
  }
}

pub view StaleNotice() {
  if fixes.is_stale {
    <p class="alert danger" role="alert">
      "That sentence has been changed in another tab, so it wasn’t replaced."
    </p>
  }
}
