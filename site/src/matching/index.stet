// Picks the few source sentences that are worth aligning with a sentence of the draft, so that
// checking stays quick however long the readings are.
import ./vocabulary { Token }

// Each kind gets a shortlist of its own, or shared words would crowd out shared shapes.
table Feature | shortlist_size: Int {
  meaning     | 5
  wording     | 3
  shape       | 2
}

// Sentences are numbered in the order that they were added.
pub type Index { sentences_by_feature: Map<Text, List<Int>>, size: Int }

pub fn Index.new() -> Index { Index { sentences_by_feature: Map(), size: 0 } }

pub fn Index.add(edit self, sentence: [Token]) {
  for kind in Feature.all {
    for feature in features(kind, sentence) {
      @sentences_by_feature.get_or_insert(feature, []).push(@size)
    }
  }

  @size += 1
}

pub fn Index.shortlist(self, sentence: [Token]) -> List<Int> {
  var shortlist = List<Int>()
  for kind in Feature.all {
    for number in @best(features(kind, sentence), kind.shortlist_size) {
      if not shortlist.has(number) { shortlist.push(number) }
    }
  }

  shortlist
}

// A feature that few sentences have counts for more.
fn Index.best(self, wanted: Set<Text>, count: Int) -> List<Int> {
  var scores = List.filled(@size, 0.0), best = List<Int>()
  for feature in wanted {
    numbers = @sentences_by_feature.get(feature) else continue
    rarity = (1.0 + F64(@size) / F64(numbers.size)).ln()
    for number in numbers { scores[number] += rarity }
  }

  for number, score in scores {
    if score == 0.0 or best.size == count and score <= scores[best[count - 1]] { continue }
    best.insert(best.partition_point(other => scores[other] >= score), number)
    if best.size > count { _ = best.pop() }
  }

  best
}

fn features(kind: Feature, sentence: [Token]) -> Set<Text> {
  match kind {
    :meaning => meanings(sentence)
    :wording => runs_of_four("wording", sentence.map(token => token.key))
    :shape => runs_of_four("shape", sentence.map(token => if token.role == :content {
      "_"
    } else {
      token.key
    }))
  }
}

fn meanings(sentence: [Token]) -> Set<Text> {
  var found = Set<Text>()
  for token in sentence {
    if token.role != :content { continue }
    found.add(token.stem.root)
    for meaning in token.meanings { found.add("meaning {meaning}") }
  }

  found
}

fn runs_of_four(label: Str, parts: [Text]) -> Set<Text> {
  var found = Set<Text>()
  for start in 0..parts.size - 3 { found.add("{label} {parts[start..start + 4].join(" ")}") }
  found
}
