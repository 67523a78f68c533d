// Finds the words that stand between quotation marks.
import ./prose { ExactPair, Prose }
import ./span { Span }

type MarkKind = double | single

// A mark in the gap before the word at `at`. `start` and `end` count the text's bytes.
type Mark {
  at: Int,
  start: Int,
  end: Int,
  kind: MarkKind,
  opens: Bool,
  ends_word: Bool,  // It touches the word before it, and not the next.
  follows_blank_line: Bool,
  may_be_apostrophe: Bool,
  clips_word: Bool,  // As in 'cause. It opens a reading's exact words, or else nothing.
}

pub fn is_quote_mark(char: Char) -> Bool { mark_kind_of(char) is not none }

pub fn is_double_mark(char: Char) -> Bool { mark_kind_of(char) == MarkKind.double }

fn mark_kind_of(char: Char) -> MarkKind? {
  match char {
    '"' | '“' | '”' | '„' | '«' | '»' => MarkKind.double
    '\'' | '‘' | '’' => MarkKind.single
    else => none
  }
}

// Every stretch that's between marks. A line that begins with ">" is a block quotation, and needs
// none.
pub fn marked_spans(prose: Prose) -> List<Span> {
  paired_spans(prose, Span { start: 0, end: prose.words.size }) + block_spans(prose)
}

// The quoted stretches in order, without those that are nested in another or have a label.
pub fn quoted_spans(prose: Prose) -> List<Span> {
  claim every span in result { not prose.labels.any(label => label.overlaps(span)) }

  var spans = marked_spans(prose), outermost = List<Span>()
  spans.retain(span => not prose.labels.any(label => label.overlaps(span)))
  spans.sort_by(span => (span.start, -span.end))
  for span in spans {
    if span.size() > 0 and span.start >= (outermost.last()?.end else 0) { outermost.push(span) }
  }

  outermost
}

// A mark that's never closed quotes nothing, and is forgotten at the end of its paragraph.
pub fn paired_spans(prose: Prose, within: Span) -> List<Span> {
  claim every span in result { within.covers(span) }

  var spans = prose.exact_pairs.map(pair => pair.words).filter(words => within.covers(words))
  var marks = List<Mark>()
  for at in within.start..=within.end {
    invariant every mark in marks { within.start <= mark.at <= within.end }

    found = marks_before(prose, at).filter(mark => {
      not prose.exact_pairs.any(pair => pair.from <= mark.start < pair.to)
    })

    marks += found.filter(mark => not mark.opens)
    if at == within.end or prose.follows_blank_line(at) {
      spans += pair_up(marks)
      marks.clear()
    }

    marks += found.filter(mark => mark.opens)
  }

  spans
}

fn pair_up(marks: [Mark]) -> List<Span> {
  claim every span in result {
    marks.any(mark => mark.at == span.start) and marks.any(mark => mark.at == span.end)
  }

  var spans = List<Span>(), open = List<Mark>()
  for index, mark in marks {
    if mark.opens {
      open.push(mark)
    } else if not is_apostrophe(mark, marks[index + 1..]) {
      // A single mark inside a double pair can't close something that began outside it.
      if mark.kind == :single and open.last()?.kind != MarkKind.single { continue }
      opener = open.find_last_where(other => other.kind == mark.kind) else continue
      spans.push(Span { start: open[opener].at, end: mark.at })
      open.truncate(opener)
    }
  }

  spans
}

// In 'the bees' dance', the second mark is an apostrophe, because a later one can do the closing.
fn is_apostrophe(mark: Mark, later: [Mark]) -> Bool {
  if not mark.may_be_apostrophe { return false }
  next = later.first_where(other => other.kind == :single and not other.may_be_apostrophe)
  next?.opens == false
}

// The marks alone can't tell where 'the bees' dance' ends, or whether one that's open at the end
// of a paragraph is closed in the next. The readings' words can.
pub fn pair_exact_marks(take prose: Prose, is_exact: fn(Prose, Span) -> Bool) -> Prose {
  var marks = List<Mark>()
  for at in 0..=prose.words.size {
    if prose.gap_before(at) != " " { marks += possible_marks_before(prose, at) }
  }

  for index, opener in marks {
    if not opener.opens or opener.start < (prose.exact_pairs.last()?.to else 0) { continue }
    later = marks[index + 1..].filter(mark => mark.kind == opener.kind)
    if not opener.clips_word and is_plainly_closed(prose, opener, later) { continue }
    closer = last_exact_closer(prose, opener, later, is_exact) else continue

    // Single marks can't take a double one from its partner.
    inner = marks.filter(mark => mark.kind == :double and opener.start < mark.start < closer.start)
    if opener.kind == :single and not without_partners(inner).is_empty() { continue }
    words = Span { start: opener.at, end: closer.at }
    prose.exact_pairs.push(ExactPair { words, from: opener.start, to: closer.end })
  }

  prose
}

// Most quotations are, and that spares a search of the readings.
fn is_plainly_closed(prose: Prose, opener: Mark, later: [Mark]) -> Bool {
  next = later.first() else return false
  not next.opens
    and not next.may_be_apostrophe
    and every at in opener.at + 1..next.at { not prose.follows_blank_line(at) }
}

// `later` has the marks of the opener's kind that come after it.
fn last_exact_closer(
  prose: Prose,
  opener: Mark,
  later: [Mark],
  is_exact: fn(Prose, Span) -> Bool,
) -> Mark? {
  var closer: Mark? = none, depth = 0, may_be_nested = false
  for mark in later {
    if mark.clips_word {
      may_be_nested = true
    } else if mark.opens {
      // Each paragraph of a long quotation may open it again.
      if not prose.follows_blank_line(mark.at) { depth += 1 }
    } else if depth > 0 {
      depth -= 1
    } else {
      between = Span { start: opener.at, end: mark.at }
      if between.size() == 0 or not is_exact(prose, between) { break }
      closer = mark
      if not mark.may_be_apostrophe and not may_be_nested { break }
    }
  }

  closer
}

// Two double marks that have no partners, and have a reading's exact words between them, are a
// quotation with a slip in it. This turns them to face each other.
pub fn turn_slipped_marks(take prose: Prose, is_exact: fn(Prose, Span) -> Bool) -> Prose {
  for paragraph in double_marks_by_paragraph(prose) {
    loose = without_partners(paragraph)
    sizes = List.filled_by(max(0, loose.size - 1), index => {
      between = Span { start: loose[index].at, end: loose[index + 1].at }
      if between.size() > 0 and is_exact(prose, between) { between.size() } else { 0 }
    })

    for index in choose_stretches(sizes) {
      if not loose[index].opens { prose.turned_marks.add(loose[index].start) }
      if loose[index + 1].opens { prose.turned_marks.add(loose[index + 1].start) }
    }
  }

  prose
}

fn double_marks_by_paragraph(prose: Prose) -> List<List<Mark>> {
  var paragraphs: List<List<Mark>> = [[]]
  for at in 0..=prose.words.size {
    if prose.gap_before(at) == " " { continue }
    found = all_marks_before(prose, at).filter(mark => mark.kind == :double)
    paragraphs[paragraphs.size - 1] += found.filter(mark => not mark.follows_blank_line)
    if prose.follows_blank_line(at) {
      paragraphs.push(found.filter(mark => mark.follows_blank_line))
    }
  }

  paragraphs
}

fn without_partners(marks: [Mark]) -> List<Mark> {
  var loose = List<Mark>()
  for mark in marks {
    // The second mark of “this“ was meant to close, so it isn't the partner of a later one.
    is_backward = loose.size > 1 and loose.last()?.ends_word == true
    if not mark.opens and loose.last()?.opens == true and not is_backward {
      _ = loose.pop()
    } else {
      loose.push(mark)
    }
  }

  loose
}

// `sizes` has the number of words between each mark and the next, or 0 if they aren't exact.
// Neighbors share a mark, so they're taken alternately, or if there are just two, the longer is.
fn choose_stretches(sizes: [Int]) -> List<Int> {
  var chosen = List<Int>()
  for index, size in sizes {
    if size == 0 or chosen.last() == index - 1 { continue }
    (next, after_next) = (sizes.get(index + 1) else 0, sizes.get(index + 2) else 0)
    if size >= next or after_next > 0 { chosen.push(index) }
  }

  chosen
}

// Cuts the gap before a word just after its last closing mark.
pub fn split_at_closing(prose: Prose, at: Int) -> (Str, Str) {
  closer = marks_before(prose, at).last_where(mark => not mark.opens)?.end
  end = closer.map(byte => byte - prose.gap_start(at)) else 0
  (prose.gap_before(at)[..end], prose.gap_before(at)[end..])
}

// The bytes at which each of the marks around a quotation begins and ends.
pub fn mark_bounds(prose: Prose, quoted: Span) -> List<(Int, Int)> {
  opening = marks_before(prose, quoted.start).filter(mark => mark.opens)
  closing = marks_before(prose, quoted.end).filter(mark => not mark.opens)
  (opening + closing).map(mark => (mark.start, mark.end))
}

fn marks_before(prose: Prose, at: Int) -> List<Mark> {
  possible_marks_before(prose, at).filter(mark => {
    not mark.clips_word or prose.exact_pairs.any(pair => pair.from == mark.start)
  })
}

// A mark in the next paragraph comes too late to close anything.
fn possible_marks_before(prose: Prose, at: Int) -> List<Mark> {
  all_marks_before(prose, at).filter(mark => mark.opens or not mark.follows_blank_line)
}

fn all_marks_before(prose: Prose, at: Int) -> List<Mark> {
  claim every mark in result { mark.at == at }

  gap = prose.gap_before(at)
  var marks = List<Mark>(), offset = 0
  for char in gap.chars {
    (before, after) = (gap[..offset], gap[offset + char.utf8_size()..])
    offset += char.utf8_size()
    kind = mark_kind_of(char) else continue
    if kind == :single and after.is_empty() and is_decade(prose, at) { continue }

    touches_previous = at > 0 and not has_space(before) and not before.ends_with("—")
    touches_next = at < prose.words.size and (not has_space(after) or begins_with_ellipsis(after))
    seems_to_open = match char {
      '“' | '„' | '«' | '‘' => true
      '”' | '»' | '’' => false
      // A straight mark faces the word that it touches.
      else => touches_next and (not touches_previous or before == ":")
    }

    clips_word = kind == :single and after.is_empty() and is_clipped(prose, at)
    if clips_word and not seems_to_open { continue }

    start = prose.gap_start(at) + before.size
    may_be_apostrophe = gap is "' " | "’ " and at > 0 and prose.words[at - 1].key.ends_with("s")
    marks.push(Mark {
      at,
      start,
      end: start + char.utf8_size(),
      kind,
      opens: seems_to_open != prose.turned_marks.has(start),
      ends_word: touches_previous and not touches_next,
      follows_blank_line: before.count("\n") > 1,
      may_be_apostrophe,
      clips_word,
    })
  }

  marks
}

// The mark in "the '90s" is an apostrophe.
fn is_decade(prose: Prose, at: Int) -> Bool {
  word = prose.words.get(at) else return false
  word.key.size == 3 and word.key[0].is_digit() and word.key.ends_with("0s")
}

fn is_clipped(prose: Prose, at: Int) -> Bool {
  word = prose.words.get(at) else return false
  word.key is "cause" | "em" | "til" | "tis"
}

fn begins_with_ellipsis(text: Str) -> Bool { text.starts_with("…") or text.starts_with("...") }

fn has_space(text: Str) -> Bool {
  text.bytes.any(byte => byte.is_space()) or text.contains("\u{a0}")
}

pub fn block_spans(prose: Prose) -> List<Span> {
  var spans = List<Span>(), is_in_block = false
  for at in 0..prose.words.size {
    (above, margin) = prose.gap_before(at).cut_last('\n')
    if at == 0 or margin is not none {
      wordless_lines = above.split('\n').list()[1..]
      was_in_block = is_in_block and wordless_lines.all(is_block_line)
      is_in_block = is_block_line(margin else above)
      if is_in_block and not was_in_block { spans.push(Span { start: at, end: at }) }
    }

    if not is_in_block { continue }
    edit block = spans[spans.size - 1]
    if opens_citation(prose, at) or block.size() > 0 and opens_signature(prose, at) {
      is_in_block = false
    } else {
      block.end = at + 1
    }
  }

  spans
}

// Whether these quoted words have only a ">" to show it, and no marks around them.
pub fn is_block(prose: Prose, quoted: Span) -> Bool { not paired_spans(prose, quoted).has(quoted) }

pub fn is_block_line(line: Str) -> Bool { line.trim_start().starts_with(">") }

// The parenthesis that ends a block's last line, if one does.
pub fn citation_after(prose: Prose, block: Span) -> Span? {
  start = block.end
  if block.size() == 0 or start == prose.words.size or not opens_citation(prose, start) {
    return none
  }

  var end = start + 1
  while not prose.gap_before(end).has(')') { end += 1 }
  Span { start, end }
}

// That's its citation, and isn't part of it, unless it's the reading's own.
fn opens_citation(prose: Prose, at: Int) -> Bool {
  if not prose.gap_before(at).ends_with("(") or prose.quoted_asides.has(at) { return false }
  rest_of_line = prose.text[prose.words[at].start..].cut('\n').0
  (inside, some(after)) = rest_of_line.cut(')') else return false
  not inside.has('(') and Prose(after).words.is_empty()
}

// Nor is a name that comes after its full stop and a dash, as in "It sorts. — Amara Lee, 2020".
fn opens_signature(prose: Prose, at: Int) -> Bool {
  if not prose.follows_dash(at) { return false }
  if not prose.gap_before(at).bytes.any(byte => byte is '.' | '!' | '?' | '\n') { return false }
  name = Prose(prose.text[prose.words[at].start..].cut('\n').0.cut(',').0.cut('(').0)
  every word in 0..name.words.size {
    name.is_capitalized(word) or name.words[word].key is "and" | "et" | "al"
  }
}
