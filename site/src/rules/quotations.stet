// Checks each quotation in a draft: are the words exact, and is their author credited?
import ../text/prose { Prose, Word }
import ../text/quote_marks { paired_spans }
import ../text/span { Span }
import ./credit { credited_sources }
import ./sources { Passage, Source, are_repeated_at, find_parts, has_wrong_signs, is_exact_at }

pub type Standing =
  | credited(Passage)
  | uncredited(Passage)  // The words are exact, but their author isn't named.
  | not_found

pub data Quotation { span: Span, standing: Standing }

pub fn Quotation.is_credited(self) -> Bool { @standing is :credited(_) }

pub spec fn is_credited(quotations: [Quotation], at: Int) -> Bool {
  any quotation in quotations {
    quotation.standing is :credited(_) and quotation.span.start <= at < quotation.span.end
  }
}

// Whether one source has all these parts of the draft, word for word and in their order.
spec fn has_parts(source: Source, draft: [Word], parts: [Span]) -> Bool {
  any starts: List<Int> { are_repeated_at(draft, parts, source.prose.words, starts) }
}

spec fn is_original(passage: Passage, draft: [Word], part: Span, sources: [Source]) -> Bool {
  0 <= passage.source < sources.size
    and passage.span.end - passage.span.start == part.end - part.start
    and is_exact_at(draft, part, sources[passage.source].prose.words, passage.span.start)
}

spec fn have_credit(draft: [Word], parts: [Span], credited: [Int], sources: [Source]) -> Bool {
  any position in 0..sources.size {
    credited.has(position) and has_parts(sources[position], draft, parts)
  }
}

// The passage that a quotation is put down to has its words and its signs.
pub spec fn is_truthful(quotation: Quotation, draft: [Word], sources: [Source]) -> Bool {
  match quotation.standing {
    :credited(passage) | :uncredited(passage) =>
      is_original(passage, draft, quotation.span, sources)
    :not_found => true
  }
}

// The words between these marks have no cuts, and a source has them.
pub spec fn is_uncut_copy(draft: Prose, marked: Span, sources: [Source]) -> Bool {
  opaque
  block_lines(draft, marked, sources) == [marked]
    and parts_of(draft, marked) == [marked]
    and any source in sources { has_parts(source, draft.words, [marked]) }
}

pub spec fn is_recognized(quotations: [Quotation], marked: Span) -> Bool {
  any quotation in quotations {
    quotation.span == marked and quotation.standing is not :not_found
  }
}

// The word at `at` is in one of the parts that the sources have, and a credited one has them all.
spec fn is_in_passing_part(
  draft: [Word],
  parts: [Span],
  credited: [Int],
  sources: [Source],
  at: Int,
) -> Bool {
  opaque
  known = parts.filter(part => any source in sources { has_parts(source, draft, [part]) })
  have_credit(draft, known, credited, sources) and any part in known { part.has(at) }
}

// What's between one pair of marks passes as a whole, or else in its parts.
spec fn passes(draft: Prose, marked: Span, credited: [Int], sources: [Source], at: Int) -> Bool {
  marked.has(at) and have_credit(draft.words, [marked], credited, sources)
    or any line in block_lines(draft, marked, sources) {
      is_in_passing_part(draft.words, parts_of(draft, line), credited, sources, at)
    }
}

spec fn passes_with_credit(
  draft: Prose,
  marked: Span,
  sentences: [Span],
  sources: [Source],
  at: Int,
) -> Bool {
  opaque
  passes(draft, marked, credited_sources(draft, marked, sentences, sources), sources, at)
}

// Whether the word at `at` is quoted exactly and with credit, by these marks or a pair inside them.
pub spec fn is_well_quoted(
  draft: Prose,
  marked: Span,
  sentences: [Span],
  sources: [Source],
  at: Int,
) -> Bool {
  opaque
  passes_with_credit(draft, marked, sentences, sources, at)
    or any inner in paired_spans(draft, marked) {
      passes_with_credit(draft, inner, sentences, sources, at)
    }
}

// The parts stand or fall together. `credited` has the positions of the sources that the draft
// names for them, with the likeliest first.
fn check_together(
  draft: [Word],
  parts: [Span],
  credited: [Int],
  sources: [Source],
) -> List<Quotation> {
  claim result.size == parts.size and every i, part in parts { result[i].span == part }
  claim every quotation in result {
    (quotation.standing is :credited(_)) == any position in 0..sources.size {
      credited.has(position) and has_parts(sources[position], draft, parts)
    }
  }

  claim every quotation in result {
    match quotation.standing {
      :credited(passage) =>
        is_original(passage, draft, quotation.span, sources) and credited.has(passage.source)
      :uncredited(passage) => is_original(passage, draft, quotation.span, sources)
      :not_found => every source in sources { not has_parts(source, draft, parts) }
    }
  }

  for done, position in credited {
    invariant every tried in credited[..done] {
      if sources.get(tried) is some(source) { not has_parts(source, draft, parts) }
    }

    source = sources.get(position) else continue
    starts = find_parts(draft, parts, source.prose.words) else continue
    return found_at(parts, starts, position, is_credited: true)
  }

  for position, source in sources {
    if credited.has(position) { continue }
    starts = find_parts(draft, parts, source.prose.words) else continue
    return found_at(parts, starts, position)
  }

  parts.map(span => Quotation { span, standing: :not_found })
}

fn found_at(
  parts: [Span],
  starts: [Int],
  source: Int,
  is_credited: Bool = false,
) -> List<Quotation> {
  List.filled_by(parts.size, i => {
    passage = Passage { source, span: Span { start: starts[i], end: starts[i] + parts[i].size() } }
    Quotation {
      span: parts[i],
      standing: if is_credited { :credited(passage) } else { :uncredited(passage) },
    }
  })
}

fn is_in_sources(draft: [Word], part: Span, sources: [Source]) -> Bool {
  claim result == any source in sources { has_parts(source, draft, [part]) }

  sources.any(source => find_parts(draft, [part], source.prose.words) is not none)
}

// A part that's in no source doesn't cost the others their credit. Parts that are out of order all
// lose it, since none of them is more at fault than another.
fn check_parts(
  draft: [Word],
  parts: [Span],
  credited: [Int],
  sources: [Source],
) -> List<Quotation> {
  claim every quotation in result { is_truthful(quotation, draft, sources) }
  claim every quotation in result { parts.has(quotation.span) }
  claim every at: Int {
    is_credited(result, at) == is_in_passing_part(draft, parts, credited, sources, at)
  }

  known = parts.filter(part => is_in_sources(draft, part, sources))
  unknown = parts.filter(part => not known.has(part))
  check_together(draft, known, credited, sources)
    + unknown.map(span => Quotation { span, standing: :not_found })
}

fn check_lines(draft: Prose, lines: [Span], credited: [Int], sources: [Source]) -> List<Quotation> {
  claim every quotation in result { is_truthful(quotation, draft.words, sources) }
  claim every quotation in result { lines.any(line => line.covers(quotation.span)) }
  claim every at: Int {
    if is_credited(result, at) {
      any line in lines { line.has(at) }
    }
  }

  claim every at: Int {
    is_credited(result, at) == any line in lines {
      is_in_passing_part(draft.words, parts_of(draft, line), credited, sources, at)
    }
  }

  lines.flat_map(line => check_parts(draft.words, parts_of(draft, line), credited, sources))
}

// A quotation that has been cut with an ellipsis, or added to in square brackets, is checked in its
// parts. Each line of a block may be a quotation of its own.
fn check_words(draft: Prose, quoted: Span, credited: [Int], sources: [Source]) -> List<Quotation> {
  claim every quotation in result { is_truthful(quotation, draft.words, sources) }
  claim every quotation in result { quoted.covers(quotation.span) }
  claim every at: Int {
    is_credited(result, at) == passes(draft, quoted, credited, sources, at)
  }

  claim if is_uncut_copy(draft, quoted, sources) { is_recognized(result, quoted) }

  whole = check_together(draft.words, [quoted], credited, sources)
  if whole[0].is_credited() { return whole }

  // If it has no cuts, looking for its parts would only read the sources again.
  lines = block_lines(draft, quoted, sources)
  if lines == [quoted] and parts_of(draft, quoted) == [quoted] { return whole }
  parts = check_lines(draft, lines, credited, sources)
  if whole[0].standing is :not_found or parts.any(part => part.is_credited()) {
    parts
  } else {
    whole
  }
}

// Whether these words would be an exact quotation from the sources, whole or in its parts.
pub fn is_exact(draft: Prose, words: Span, sources: [Source]) -> Bool {
  parts = check_words(draft, words, [], sources)
  not parts.is_empty() and parts.all(part => part.standing is not :not_found)
}

fn check_marked(
  draft: Prose,
  marked: Span,
  sentences: [Span],
  sources: [Source],
) -> List<Quotation> {
  claim every quotation in result { is_truthful(quotation, draft.words, sources) }
  claim every quotation in result { marked.covers(quotation.span) }
  claim every at: Int {
    is_credited(result, at) == passes_with_credit(draft, marked, sentences, sources, at)
  }

  claim if is_uncut_copy(draft, marked, sources) { is_recognized(result, marked) }

  check_words(draft, marked, credited_sources(draft, marked, sentences, sources), sources)
}

// Checks the words between one pair of quotation marks. The `sentences` are all of the draft's.
pub fn check_quotation(
  draft: Prose,
  quoted: Span,
  sentences: [Span],
  sources: [Source],
) -> List<Quotation> {
  claim every quotation in result { is_truthful(quotation, draft.words, sources) }
  claim every quotation in result { quoted.covers(quotation.span) }
  claim every at: Int {
    is_credited(result, at) == is_well_quoted(draft, quoted, sentences, sources, at)
  }

  claim if is_uncut_copy(draft, quoted, sources) { is_recognized(result, quoted) }

  parts = check_marked(draft, quoted, sentences, sources)
  inner = check_within(draft, quoted, sentences, sources).filter(found => {
    found.is_credited()
      and found.span.size() > 0
      and not parts.any(part => part.is_credited() and part.span.covers(found.span))
  })

  (parts + inner).sorted_by(part => part.span.start)
}

// Two stray apostrophes can look like a quotation, and mustn't spoil a good one between them.
fn check_within(
  draft: Prose,
  outer: Span,
  sentences: [Span],
  sources: [Source],
) -> List<Quotation> {
  claim every quotation in result { is_truthful(quotation, draft.words, sources) }
  claim every quotation in result { outer.covers(quotation.span) }
  claim every at: Int {
    is_credited(result, at) == any inner in paired_spans(draft, outer) {
      inner != outer and passes_with_credit(draft, inner, sentences, sources, at)
    }
  }

  paired_spans(draft, outer).flat_map(inner => {
    if inner == outer { List<Quotation>() } else { check_marked(draft, inner, sentences, sources) }
  })
}

// An ellipsis carries a block's quotation on to its next line. So does a reading that has the lines
// together, or a sign could be lost between two of them.
fn block_lines(draft: Prose, quoted: Span, sources: [Source]) -> List<Span> {
  claim every line in result { quoted.covers(line) }
  claim every at in quoted.start..quoted.end {
    any line in result { line.has(at) }
  }

  lines = divide(draft, quoted, gap => gap.contains("\n>") and not has_ellipsis(gap))
  if lines.size > 1 and has_wrong_signs(draft.words, quoted, sources) { [quoted] } else { lines }
}

// What's in square brackets is the student's own, and isn't a part. Nor is the "sort" of
// "sort[ed]".
fn parts_of(draft: Prose, line: Span) -> List<Span> {
  claim every part in result { line.covers(part) }
  claim if every at in line.start..=line.end { not draft.punctuation_before(at).has('[') } {
    every at in line.start..line.end {
      any part in result { part.has(at) }
    }
  }

  divide(draft, line, gap => has_ellipsis(gap) or gap.has('[') or gap.has(']'))
    .filter_map(piece => {
      (before, after) = (draft.punctuation_before(piece.start), draft.punctuation_before(piece.end))
      if before.has('[') and after.cut('[').0.has(']') { return none }
      part = if after == "[" { Span { ..piece, end: piece.end - 1 } } else { piece }
      if part.size() > 0 { part } else { none }
    })
}

fn divide(draft: Prose, words: Span, is_cut: fn(Str) -> Bool) -> List<Span> {
  claim every piece in result { words.covers(piece) }
  claim every at in words.start..words.end {
    any piece in result { piece.has(at) }
  }

  var pieces = List<Span>(), start = words.start
  for end in words.start + 1..=words.end {
    if end < words.end and not is_cut(draft.punctuation_before(end)) { continue }
    pieces.push(Span { start, end })
    start = end
  }

  pieces
}

fn has_ellipsis(gap: Str) -> Bool { gap.contains("…") or gap.count(".") >= 3 }
