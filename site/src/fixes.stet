// The warning that the student is dealing with, if any, and the changes that she can undo.
import widgets/toasts
import ./desk
import ./revising/restyling { Restyling }
import ./revising/revision { Revision }
import ./revising/target { Target }

pub type Remedy = quote | retry

pub data Fix { remedy: Remedy, target: Target }

pub var current: Fix? = none

pub live hides_sources = @current?.remedy == Remedy.retry

// True if the sentence was changed in another tab while the fix was open.
pub var is_stale = false

// `position` is among the review's warnings.
pub fn begin(remedy: Remedy, position: Int) {
  target = Target(desk.checked, desk.checked.warnings[position], desk.shelf, style: desk.style)
  @current = Fix { remedy, target }
  @is_stale = false
}

pub fn cancel() { @current = none }

pub fn finish(revision: Revision, message: Text) {
  @is_stale = not desk.revise(revision)
  if @is_stale { return }
  @current = none
  offer_undo(revision, message, "That sentence has been edited since, so it was left as it is.")
}

pub fn restyle(restyling: Restyling) {
  revision = restyling.revision()
  if not desk.revise(revision) {
    toasts.show(
      "Your draft has been changed in another tab, so it was left as it is.",
      kind: :warning,
    )
    return
  }

  offer_undo(
    revision,
    "Changed {restyling.count().with_noun("citation", "citations")}. Check any others by hand.",
    "Your draft has been edited since, so its citations were left as they are.",
  )
}

action offer_undo(revision: Revision, message: Text, refusal: Text) {
  overlap if running

  if await toasts.show_with_button(message, "Undo") and not desk.revise(revision.reversed()) {
    toasts.show(refusal, kind: :warning)
  }
}
