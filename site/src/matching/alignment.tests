import ../text/prose { Prose }
import ./vocabulary { tokens_of }

// Each strand as its words, with "~" for a form, "=" for a synonym and "/" for a stand-in.
fn aligned(draft: Str, source: Str) -> List<Text> {
  (ours, theirs) = (tokens_of(Prose(draft).words), tokens_of(Prose(source).words))
  align(ours, theirs, List.filled(ours.size, true)).map(
    strand => strand.links
      .map(link => {
        (one, other) = (ours[link.draft].key, theirs[link.source].key)
        match link.likeness {
          :copied | :same => "{one}"
          :form => "{one}~{other}"
          :synonym => "{one}={other}"
          :stand_in => "{one}/{other}"
        }
      })
      .join(" ")
  )
}

expect aligned("", "Anything") == [] and aligned("Anything", "") == []
expect aligned("Cats purr", "Rivers flood") == []

test "forms, synonyms and stand-ins are told apart" {
  expect aligned("The mind stored odd memories", "The brain stores new memories")
    == ["the mind=brain stored~stores odd/new memories"]
}

test "a word that's added or dropped doesn't break a strand" {
  expect aligned("Corals expel their tiny algae", "Corals often expel their algae")
    == ["corals expel their algae"]
}

test "clauses that were swapped are both found" {
  expect aligned("Corals expel algae when oceans warm", "When seas warm, corals expel algae")
    == ["corals expel algae", "when oceans=seas warm"]
}

type Sample = the | of | brain | mind | stores | stored | cat

test "no word is linked twice, and only free words are linked" (
  draft: List<(Sample, Bool)>,
  source: List<Sample>,
) {
  ours = tokens_of(Prose(draft.map(word => word.0.name).join(" ")).words)
  theirs = tokens_of(Prose(source.map(word => word.name).join(" ")).words)
  links = align(ours, theirs, draft.map(word => word.1)).flat_map(strand => strand.links)
  expect links.all(link => draft[link.draft].1)
  expect Set.of(links.map(link => link.draft)).size == links.size
  expect Set.of(links.map(link => link.source)).size == links.size
}
