import ../helpers { grazers, lee, who }
import ./sources { Reading }

fn cited(reading: Reading, page: Str = "") -> List<Text> {
  Style.all.map(style => Form(Source(reading), [], style).citation(page: page))
}

test "each style has its form for one, two and more authors" {
  expect cited(Reading { ..lee, author: "Jin Lee" }, page: "4") == ["Lee, 2020, p. 4", "Lee 4"]
  expect cited(Reading { ..lee, author: "Jin Lee & Priya Rao", year: "" })
    == ["Lee & Rao, n.d.", "Lee and Rao"]
  expect cited(Reading { ..lee, author: "Lee, Rao and Chen" }, page: "4–6")
    == ["Lee et al., 2020, pp. 4–6", "Lee et al. 4–6"]
}

test "MLA drops a page's label, but keeps any other" {
  expect cited(lee, page: each("p. 4", "p.4", " pp. 4", "Page 4"))[1] == "Lee 4"
  expect cited(lee, page: "p. xii") == ["Lee, 2020, p. xii", "Lee xii"]
  expect cited(lee, page: "para. 3") == ["Lee, 2020, para. 3", "Lee, para. 3"]
}

test "an organization is cited whole, and so is the author of a reading that was saved earlier" {
  author = each("World Health Organization", "Food and Agriculture Organization", "Marks & Sons")
  reading = Reading { ..who, author, author_kind: each(:organization, :as_typed) }
  expect cited(reading) == ["{author}, 2020", author]
  expect Form(Source(reading), [], :mla).in_sentence() == author
}

fn ambiguous(other: Reading) -> List<List<Text>> {
  sources = [Source(lee), Source(other)]
  Style.all.map(style => ambiguous_forms(sources, style).map(form => form.citation()))
}

test "two readings can't be told apart if they'd share a year in APA, or a title in MLA" {
  expect ambiguous(grazers) == [[], []]
  expect ambiguous(Reading { ..grazers, year: "2020" }) == [["Lee, 2020"], []]
  expect ambiguous(Reading { ..grazers, year: "2020b" }) == [[], []]
  expect ambiguous(Reading { ..grazers, title: "REEFS!" }) == [[], ["Lee, “Reefs”"]]
  expect ambiguous(Reading { ..grazers, title: "" }) == [[], ["Lee"]]
  expect ambiguous(Reading { ..lee, author: "Lee and Rao" }) == [[], []]
}
