// Decides which readings a draft's reference list has.
import ../rules/clues { Clue, cited_titles, clues_for, named_sources }
import ../rules/review { Review }
import ../rules/sources { Source }
import ../rules/styles { Style }
import ../rules/titles { Title, titles_in_prose }
import ../text/own_list { body_of }
import ../text/prose { Prose }
import ../text/quote_marks { quoted_spans }
import ../text/span { Span }
import ./entries { entry_for, sort_key }

// `source` is a position among the sources.
pub data Entry { key source: Int, text: Text }

pub fn reference_list(review: Review, sources: [Source], style: Style) -> List<Entry> {
  // Every reading that's quoted with credit is there exactly once.
  claim every quotation in review.quotations {
    if quotation.standing is :credited(passage) and 0 <= passage.source < sources.size {
      result.count(entry => entry.source == passage.source) == 1
    }
  }

  // Each entry is written from one of her readings, and none has two.
  claim every entry in result {
    0 <= entry.source < sources.size and entry.text == entry_for(sources[entry.source], style)
  }

  claim every position: Int { result.count(entry => entry.source == position) <= 1 }

  named = named_readings(review, sources)
  var entries = List<Entry>()
  for position, source in sources {
    invariant every other: Int {
      entries.count(entry => entry.source == other)
        == if 0 <= other < position and (is_quoted(review, other) or named.has(other)) {
          1
        } else {
          0
        }
    }

    if is_quoted(review, position) or named.has(position) {
      entries.push(Entry { source: position, text: entry_for(source, style) })
    }
  }

  keys = sources.map(source => sort_key(source, style))
  entries.sorted_by(entry => keys[entry.source])
}

fn is_quoted(review: Review, position: Int) -> Bool {
  review.quotations.any(quotation => {
    quotation.standing is :credited(passage) and passage.source == position
  })
}

// The readings that some words may mean. They `pick` those out if they do more than give a name.
type Mention { meant: List<Int>, picks: Bool }

// A mention counts unless another picks out just some of the readings that it may mean.
fn named_readings(review: Review, sources: [Source]) -> Set<Int> {
  mentions = mentions_in(review.draft, sources)
  var picked = mentions.filter(mention => mention.picks).map(mention => mention.meant)
  for position in 0..sources.size {
    if is_quoted(review, position) { picked.push([position]) }
  }

  Set.of(
    mentions
      .map(mention => mention.meant)
      .filter(
        meant => not picked.any(few => few.size < meant.size and few.all(at => meant.has(at)))
      )
      .flat_map(meant => meant)
  )
}

// Each different one that's above her own list, and outside quotations.
fn mentions_in(draft: Prose, sources: [Source]) -> List<Mention> {
  (body, quoted) = (body_of(draft), quoted_spans(draft))
  names = Set.of(sources.flat_map(source => source.byline.places(draft, body)))
  var mentions = List<Mention>(), titles = Map<List<Int>, List<Title>>()
  for name in names {
    if draft.is_label(name.start) or quoted.any(span => span.overlaps(name)) { continue }
    named = named_sources(draft, name, sources)
    if not titles.has(named) {
      titles[named] = titles_of(draft, body, quoted, named, sources)
      for title in titles.get(named) else [] {
        // One that has a name is that name's clue.
        if title.lead.size() > 0 { continue }
        meant = Clue { title: title.words.start }.fitting(draft, named, sources)
        mentions.push(Mention { meant, picks: true })
      }
    }

    for clue in clues_for(draft, name, titles.get(named) else [], none) {
      meant = clue.best(draft, name, named, sources)
      fit = clue.fit(draft, sources[meant[0]])
      mention = Mention { meant, picks: meant.size < named.size or fit.year + fit.title > 0 }
      if not mentions.has(mention) { mentions.push(mention) }
    }
  }

  mentions
}

// Where the draft gives the titles of the `named` sources, if there are several to choose from.
fn titles_of(
  draft: Prose,
  body: Span,
  quoted: [Span],
  named: [Int],
  sources: [Source],
) -> List<Title> {
  if named.size < 2 { return [] }
  titles = cited_titles(draft, body, named, sources)
    + named.flat_map(position => titles_in_prose(draft, body, sources[position], may_be_bare: true))
  titles.filter(title => not quoted.any(span => span.covers(title.words) and span != title.words))
}

// What Copy gives.
pub fn list_text(entries: [Entry], style: Style) -> Text {
  ([Text(style.heading)] + entries.map(entry => entry.text)).join("\n")
}
