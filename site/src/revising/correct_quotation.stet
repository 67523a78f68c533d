// Correct the quotation: mends the words between each pair of her marks that the warning is about,
// and changes nothing outside them but the citation.
import ../text/prose { Prose }
import ../text/quote_marks { is_block, split_at_closing }
import ../text/sentences { bounds_of }
import ../text/span { Span }
import ./mending { Mending, mended_words }
import ./plans { Plan }
import ./splicing { Edit, Quoted }
import ./target { Target }

pub fn correct_quotation(target: Target, plan: Plan) -> Quoted {
  (draft, marks) = (target.review.draft, target.marks())
  quoted = marks[0]
  var mending = Mending(quoted, mended_words(target, quoted), plan, target)
  mending.other_edits += marks[1..].map(other => mended_words(target, other))
  if not is_block(draft, quoted) {
    // A footnote that comes after her closing mark isn't this button's to drop.
    mending.reach = draft.gap_start(quoted.end) + split_at_closing(draft, quoted.end).0.size
  } else if not mending.cited.is_empty() and is_signed(draft, quoted) {
    mending.other_edits.insert(0, beside_signature(draft, quoted, mending.cited))
    mending.cited = ""
  }

  mending.carry_out(target)
}

// Whether a block's line ends with a citation or a signature. It can have only one.
fn is_signed(draft: Prose, block: Span) -> Bool {
  block.end < draft.words.size and not draft.gap_before(block.end).has('\n')
}

// Puts a block's citation into the parenthesis that follows it, or else above its signature.
fn beside_signature(draft: Prose, block: Span, cited: Str) -> Edit {
  next = draft.words[block.end].start
  if draft.gap_before(block.end).ends_with("(") {
    return Edit { start: next, end: next, text: "{cited.trim_prefix(" (").trim_suffix(")")}; " }
  }

  start = bounds_of(draft, block).1
  Edit { start, end: next - draft.text[start..next].trim_start().size, text: "{cited}\n" }
}
