// Each author as a surname, given names and a suffix.
fn parsed(typed: Str) -> Text {
  authors = authors_of(typed)
  names = authors.named.map(author => {
    [author.surname, author.given, author.suffix].filter(part => not part.is_empty()).join("|")
  })

  names.join(" / ") + if authors.has_others { " / …" } else { "" }
}

test parsed {
  "Jin Lee, Priya Rao and Mei Chen"     => "Lee|Jin / Rao|Priya / Chen|Mei"
  "Lee, Jin; Rao, Priya; and Chen, Mei" => "Lee|Jin / Rao|Priya / Chen|Mei"
  "Lee, J., Rao, P., & Chen, M."        => "Lee|J. / Rao|P. / Chen|M."
  "Lee, J.R., Zola, É. and Wu, M. S."   => "Lee|J.R. / Zola|É. / Wu|M. S."
  "Lee, E.T., & Wu, M.S."               => "Lee|E.T. / Wu|M.S."
  "Lee JK, Rao P"                       => "Lee|JK / Rao|P"
  "Lee, Rao & Chen"                     => "Lee / Rao / Chen"
  "Jin Lee, Priya Rao"                  => "Lee|Jin / Rao|Priya"
  "Lee, Jin"                            => "Lee|Jin"
  "Lee, Jin Soo"                        => "Lee|Jin Soo"
  "García Márquez, Gabriel"             => "García Márquez|Gabriel"
  "García Márquez, Gabriel José;"       => "García Márquez|Gabriel José"
  "Gabriel García Márquez"              => "Márquez|Gabriel García"
  "Lee et al."                          => "Lee / …"
  "Lee, J., et al."                     => "Lee|J. / …"
  "Lee, Rao, et al."                    => "Lee / Rao / …"
  "Jin Lee and colleagues"              => "Lee|Jin / …"
  "Dr. Martin Luther King, Jr. (Ed.)"   => "King|Martin Luther|Jr."
  "Ed Smith, Ph.D., and Al Gore (2020)" => "Smith|Ed / Gore|Al"
  "JIN LEE"                             => "LEE|JIN"
  "J.K.Rowling"                         => "Rowling|J.K."
  "X"                                   => "X"
  "2020"                                => "2020"
}

table Token | text: Str {
  name      | " Lee"
  given     | " Jin"
  initial   | " J."
  comma     | ","
  semicolon | ";"
  ampersand | " &"
  word      | " and"
  others    | " et al."
  suffix    | " Jr."
  aside     | " (Ed.)"
}

test "in any jumble, every author has a surname that gives credit" (tokens: List<Token>) {
  typed = tokens.map(token => token.text).join("").trim()
  if Prose(typed).words.is_empty() { return }  // The form refuses this.
  for author in authors_of(typed).named {
    expect author.known_as.any(word => author.surname.contains(word))
  }
}

test "any text has an author" (typed: Text) { expect authors_of(typed).named.size > 0 }

fn initials_of(typed: Str) -> Text { authors_of(typed).named[0].initials() }

test initials_of {
  "Jin Soo Lee"          => "J. S."
  "Jean-Paul Sartre"     => "J.-P."
  "Sartre, J.-P."        => "J.-P."
  "Rowling, J.K."        => "J. K."
  "Rowling JK"           => "J. K."
  "Émile Zola"           => "É."
  "Ludwig van Beethoven" => "L. van"
  "Okafor"               => ""
}
