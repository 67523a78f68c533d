// Each citation as its name, year and page.
fn cited(text: Str) -> List<Text> {
  prose = Prose(text)
  citations_in(prose, Span { start: 0, end: prose.words.size }).map(citation => {
    [citation.name, citation.year, citation.page]
      .map(span => if span.size() > 0 { Text(prose.excerpt(span)) } else { "" })
      .join("|")
  })
}

test cited {
  "So it is (Lee, 2020, p. 4)."                       => ["Lee|2020|p. 4"]
  "As Lee and Rao (2020, pp. 4–5) say"                => ["Lee and Rao|2020|pp. 4–5"]
  "Lee et al. (2020b) say so (para. 3)"               => ["Lee et al|2020b|", "||para. 3"]
  "So (see Lee 2020: 4; Rao, n.d., p. xii)"           => ["Lee|2020|4", "Rao|n.d|p. xii"]
  "So (Lee) and (Lee 4)"                              => ["Lee||", "Lee||4"]
  "The WHO (2019) and (smith, 2019)"                  => ["WHO|2019|", "smith|2019|"]
  "She (2020) saw “Oslo” (2020), in Norway (p. 4)"    => ["|2020|", "|2020|", "||p. 4"]
  "So (Lee, 2020, p.4, my emphasis)"                  => ["Lee|2020|p.4"]
  "So (Smith, P., 2019)"                              => ["Smith, P|2019|"]
  "So (2019–2020) and (in 2019, 40 boats)"            => ["|2019|", "|2019|"]
  "So (the page was torn)"                            => []
  "In 2020 Lee (my aunt) sold (4) boats (as in Oslo)" => []
}

table Piece | text: Str {
  open      | " ("
  close     | ")"
  semicolon | "; "
  name      | " Lee"
  others    | " et al."
  year      | " 2020"
  label     | " p."
  number    | " 4"
  word      | " see"
}

test "in any jumble, a citation has words, and holds its parts in order" (pieces: List<Piece>) {
  prose = Prose(pieces.map(piece => piece.text).join(""))
  everything = Span { start: 0, end: prose.words.size }
  for citation in citations_in(prose, everything) {
    expect citation.span.size() > 0 and everything.covers(citation.span)
    expect citation.span.covers(citation.name.joined(citation.page))
    expect citation.name.end == citation.year.start and citation.year.end == citation.page.start
  }
}

test "any text can be read" (text: Text) { _ = cited("({text}") }
