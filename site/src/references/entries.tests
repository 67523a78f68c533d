import ../helpers { lee, who }
import ../rules/sources { Reading }

fn entries(reading: Reading) -> List<Text> {
  Style.all.map(style => entry_for(Source(reading), style))
}

// Only the part of each entry that comes before the year or the title.
fn names(author: Text) -> Text {
  [apa, mla] = entries(Reading { ..lee, author }) else panic("there are two styles")
  "{apa.trim_suffix(" (2020). Reefs. Ocean Press.")} | {mla.trim_suffix(" “Reefs.” Ocean Press, 2020.")}"
}

test names {
  "Jin Lee"                         => "Lee, J. | Lee, Jin."
  "Jin Lee and Priya Rao"           => "Lee, J., & Rao, P. | Lee, Jin, and Priya Rao."
  "Jin Lee, Priya Rao and Mei Chen" => "Lee, J., Rao, P., & Chen, M. | Lee, Jin, et al."
  "Lee, Jin; Rao, Priya; Chen, Mei" => "Lee, J., Rao, P., & Chen, M. | Lee, Jin, et al."
  "Lee, J., Rao, P., & Chen, M."    => "Lee, J., Rao, P., & Chen, M. | Lee, J., et al."
  "Lee, Rao & Chen"                 => "Lee, Rao, & Chen. | Lee et al."
  "Lee & Rao"                       => "Lee & Rao. | Lee and Rao."
  "Jin Lee et al."                  => "Lee, J., et al. | Lee, Jin, et al."
  "Dr. Martin Luther King Jr."      => "King, M. L., Jr. | King, Martin Luther, Jr."
}

test "missing parts are left out, except APA's n.d." {
  bare = Reading { ..lee, author: "García Márquez, Gabriel", year: "", published_in: "" }
  expect entries(bare) == ["García Márquez, G. (n.d.). Reefs.", "García Márquez, Gabriel. “Reefs.”"]
  expect entries(Reading { ..lee, title: "", year: "" })
    == ["Lee. (n.d.). Ocean Press.", "Lee. Ocean Press."]
  expect entries(Reading { ..lee, title: "", published_in: "" }) == ["Lee. (2020).", "Lee. 2020."]
}

test "a title and “Published in” are used as typed, and get no second stop" {
  expect entries(Reading { ..lee, title: "why REEFS?", published_in: "Sea Co." })
    == ["Lee. (2020). why REEFS? Sea Co.", "Lee. “why REEFS?” Sea Co., 2020."]
}

test "an organization is written whole, and so is an author who was saved earlier" {
  expect entries(each(who, Reading { ..lee, author: who.author, author_kind: :as_typed })) == [
    "World Health Organization. (2020). Reefs. Ocean Press.",
    "World Health Organization. “Reefs.” Ocean Press, 2020.",
  ]
}

const doi = "https://doi.org/10.1000/sea.2020.4"

fn linked(published_in: Text, year: Text = "2020") -> List<Text> {
  entries(Reading { ..lee, author: "Jin Lee", year, published_in })
}

test "APA has no stop after a link, and MLA has its year before one" {
  expect linked("Sea Letters, 4(2). {doi}") == [
    "Lee, J. (2020). Reefs. Sea Letters, 4(2). {doi}",
    "Lee, Jin. “Reefs.” Sea Letters, 4(2), 2020, {doi}.",
  ]
  expect linked("www.example.org/reefs") == [
    "Lee, J. (2020). Reefs. www.example.org/reefs",
    "Lee, Jin. “Reefs.” 2020, www.example.org/reefs.",
  ]
  expect linked("www.example.org/reefs", year: "")
    == ["Lee, J. (n.d.). Reefs. www.example.org/reefs", "Lee, Jin. “Reefs.” www.example.org/reefs."]
  expect linked("Ocean Press")
    == ["Lee, J. (2020). Reefs. Ocean Press.", "Lee, Jin. “Reefs.” Ocean Press, 2020."]
}

test "whatever the link and whatever comes before it, the entry ends with the link" {
  link =
    each("http://", "HTTPS://", "www.", "Www.", "doi:", "DOI:") + each("a.org/B", "1/2,", "c/?")
  (typed, kept) = each(
    ("", ""),
    ("Sea{each(" ", ". ", ", ", " , ", ".\u{a0}")}", "Sea, "),
    ("Sea Co., ", "Sea Co., "),
    ("Why? ", "Why?, "),
    ("www.sea.org ", "www.sea.org, "),
  )
  expect linked(typed + link)
    == ["Lee, J. (2020). Reefs. {typed}{link}", "Lee, Jin. “Reefs.” {kept}2020, {link}."]
}

test "a stop that she typed after a link is kept, and isn't doubled" {
  expect linked("{doi}.") == ["Lee, J. (2020). Reefs. {doi}.", "Lee, Jin. “Reefs.” 2020, {doi}."]
}

test "only the last word can be a link, and only by how it begins" {
  typed = each("{doi} Sea Letters", "example.org/reefs", "doi: 10.1000/sea", "Sea,{doi}", "wwwhat")
  expect linked(typed) == ["Lee, J. (2020). Reefs. {typed}.", "Lee, Jin. “Reefs.” {typed}, 2020."]
}

test "without a year, MLA keeps what she typed before the link" {
  expect linked("Sea. {doi}", year: "")[1] == "Lee, Jin. “Reefs.” Sea. {doi}."
}
