// Lines up the words of one sentence with those of another.
//
// This is Smith and Waterman's local alignment, run again and again. Each run takes the best
// stretch that the two still have in common, so clauses are found in whatever order they come.
import ../text/span { Span }
import ./vocabulary { Token }

pub type Likeness =
  | copied  // The same word, in a run that's too long for chance
  | same
  | form  // Another form of the word, as "stored" is of "stores"
  | synonym
  | stand_in  // An unrelated word that's in the same place

// Ties a word of the draft to a word of a source, by their positions.
pub data Link { draft: Int, source: Int, likeness: Likeness }

pub fn Link.is_word_for_word(self) -> Bool { @likeness is :copied | :same }

// Whether this link comes straight after `last` in both sentences.
pub fn Link.follows(self, last: Link) -> Bool {
  @draft == last.draft + 1 and @source == last.source + 1
}

// A stretch that runs in the same order in both sentences.
pub data Strand { links: List<Link> }

const gap_cost = 3
const least_strand_score = 5
const forbidden = -1000

// A number for each pair of a draft's word and a source's word.
type Grid { width: Int, height: Int, cells: List<Int> }

fn Grid.new(width: Int, height: Int) -> Grid {
  Grid { width, height, cells: List.filled(width * height, 0) }
}

// Before the first row or column, nothing has been scored yet.
fn Grid.at(self, row: Int, column: Int) -> Int {
  if row < 0 or column < 0 { 0 } else { @cells[row * @width + column] }
}

fn Grid.set(edit self, row: Int, column: Int, value: Int) { @cells[row * @width + column] = value }

fn likeness(one: Token, other: Token) -> Likeness? {
  if one.key == other.key { return Likeness.same }
  if one.stem.matches(other.stem) { return Likeness.form }
  if one.meanings.any(meaning => other.meanings.has(meaning)) { return Likeness.synonym }
  if one.role == :content and other.role == :content { Likeness.stand_in } else { none }
}

// A citation adds nothing and costs nothing, whether the source has its words or not.
fn pair_score(one: Token, other: Token) -> Int {
  if one.role == :attribution {
    return if one.key == other.key { 0 } else { forbidden }
  }

  alike = likeness(one, other) else return -4
  score(alike, one.role == :content)
}

fn skip_cost(ours: Token) -> Int {
  if ours.role == :attribution { 0 } else { gap_cost }
}

table score(likeness: Likeness, is_content: Bool) -> Int {
  :same or :copied | true  => 9
  :form            | true  => 8
  :synonym         | true  => 6
  :same or :copied | false => 4
  :stand_in        | _     => 0
  _                | false => 1
}

// Only the draft's words that are `free`, and aren't attributions, get a link. The strands are in
// the draft's order.
pub fn align(draft: [Token], source: [Token], free: [Bool]) -> List<Strand> {
  var scores = Grid(source.size, draft.size), strands = List<Strand>()
  for row, one in draft {
    for column, other in source {
      scores.set(row, column, if free[row] { pair_score(one, other) } else { forbidden })
    }
  }

  while best_path(scores, draft) is some(path) {
    var links = List<Link>()
    for (row, column) in path {
      if draft[row].role == :attribution { continue }
      alike = likeness(draft[row], source[column]) else continue
      links.push(Link { draft: row, source: column, likeness: alike })
    }

    // A stand-in is only a guess, so its words stay available for a real likeness.
    for link in links {
      if link.likeness != :stand_in { use_up(edit scores, link) }
    }

    strands.push(Strand { links })
  }

  for edit strand in strands { settle_stand_ins(edit strand, edit scores) }
  strands.sorted_by(strand => strand.links[0].draft)
}

fn settle_stand_ins(edit strand: Strand, edit scores: Grid) {
  strand.links.retain(
    link => link.likeness != :stand_in or scores.at(link.draft, link.source) != forbidden
  )
  for link in strand.links { use_up(edit scores, link) }
}

fn use_up(edit scores: Grid, link: Link) {
  for column in 0..scores.width { scores.set(link.draft, column, forbidden) }
  for row in 0..scores.height { scores.set(row, link.source, forbidden) }
}

// The pairs of the stretch that scores highest, if any scores enough.
fn best_path(scores: Grid, draft: [Token]) -> List<(Int, Int)>? {
  var totals = Grid(scores.width, scores.height), best = 0, last_row = 0, last_column = 0
  for row in 0..scores.height {
    row_cost = skip_cost(draft[row])
    for column in 0..scores.width {
      paired = totals.at(row - 1, column - 1) + scores.at(row, column)
      skipped = max(totals.at(row - 1, column) - row_cost, totals.at(row, column - 1) - gap_cost)
      total = max(0, max(paired, skipped))
      totals.set(row, column, total)
      if total > best { (best, last_row, last_column) = (total, row, column) }
    }
  }

  if best < least_strand_score { return none }
  trace_back(scores, totals, draft, last_row, last_column)
}

fn trace_back(
  scores: Grid,
  totals: Grid,
  draft: [Token],
  last_row: Int,
  last_column: Int,
) -> List<(Int, Int)> {
  var path = List<(Int, Int)>(), row = last_row, column = last_column
  while totals.at(row, column) > 0 {
    total = totals.at(row, column)
    if total == totals.at(row - 1, column - 1) + scores.at(row, column) {
      path.push((row, column))
      row -= 1
      column -= 1
    } else if total == totals.at(row - 1, column) - skip_cost(draft[row]) {
      row -= 1
    } else {
      column -= 1
    }
  }

  path.reversed()
}

// The draft's words from the first of these links to the last.
pub fn draft_span(links: [Link]) -> Span { span_of(links.map(link => link.draft)) }

pub fn source_span(links: [Link]) -> Span { span_of(links.map(link => link.source)) }

fn span_of(positions: [Int]) -> Span {
  sorted = positions.sorted()
  Span { start: sorted[0], end: sorted[sorted.size - 1] + 1 }
}
