// Divides the reference list that a student has written herself into its entries.
import ./links { split_at_link }
import ./prose { Prose }
import ./span { Span }

// The words before her list's heading, which are all of them if she has no list.
pub fn body_of(draft: Prose) -> Span {
  var end = 0
  while end < draft.words.size and not draft.is_list_heading(end) { end += 1 }
  Span { start: 0, end }
}

// An entry is a line, along with any that it was plainly wrapped onto.
pub fn entries_of(draft: Prose) -> List<Span> {
  var entries = List<Span>(), indent = 0
  for at in body_of(draft).end..draft.words.size {
    (ending, margin) = draft.gap_before(at).cut_last('\n')
    if entries.is_empty() or margin is not none {
      depth = (margin else "").bytes.skip(0, ascii_set(" \t"))
      is_wrapped = entries.size > 1
        and not draft.follows_blank_line(at)
        and (depth > indent or is_unfinished(draft, ending, at))
      if not is_wrapped {
        entries.push(Span { start: at, end: at })
        indent = depth
      }
    }

    entries[entries.size - 1].end = at + 1
  }

  entries
}

// Whether the line before this word, which has that `ending`, goes on. APA has no stop after a
// link.
fn is_unfinished(draft: Prose, ending: Str, at: Int) -> Bool {
  if split_at_link(draft.line_before(at)) is not none { return false }
  ending.trim().ends_with(",")
    or ending.trim().ends_with("&")
    or ending.is_blank() and not draft.is_capitalized(at)
}
