fn keys(text: Str) -> List<Text> { Prose(text).words.map(word => word.key) }

expect keys("") == []
expect keys(" … ❤️ ") == []
expect keys("Sleep—it’s “vital”, isn't it?") == ["sleep", "it's", "vital", "isn't", "it"]
expect keys("Up 3.5%, to 1,200.Then") == ["up", "3.5", "to", "1,200", "then"]
expect keys("the bees' dance") == ["the", "bees", "dance"]
expect keys("CO₂, 10⁻³ or ¼ ⁻ of it.¹²") == ["co2", "10", "or", "1\u{2044}4", "of", "it"]
expect keys("[T]he end") == ["the", "end"]

test "typography doesn't disguise a word" {
  expect keys("ﬁnal photo-\nsynthesis mem\u{ad}ory sl\u{200b}eep")
    == keys("final photosynthesis memory sleep")
  expect keys("CAFE\u{301} well‑known") == keys("café well-known")
}

test "the words and the gaps between them make up the whole text" (text: Text) {
  prose = Prose(text)
  var rebuilt = ""
  for at in 0..prose.words.size { rebuilt += prose.gap_before(at) + prose.spelling(at) }
  expect rebuilt + prose.gap_before(prose.words.size) == text
}

test "no letter is left out of every word" (text: Text) {
  prose = Prose(text)
  for at in 0..=prose.words.size {
    expect not prose.gap_before(at).char_list().any(unicode.is_letter)
  }
}
