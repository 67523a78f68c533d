import ../helpers { letters }

fn covers(term: Str, text: Str) -> Bool {
  words = Prose(text).words
  every at in 0..words.size { is_in_term([Term(term)], words, at) }
}

// Each singular and its plural, as a dictionary gives them.
const nouns = """
  neuron neurons, synapse synapses, theory theories, survey surveys, calorie calories,
  thought thoughts, ground grounds, people peoples, menu menus, taxi taxis, API APIs, GPU GPUs,
  IQ IQs, bias biases, lens lenses, gas gases, virus viruses, iris irises, mass masses,
  rhinoceros rhinoceroses, reflex reflexes, waltz waltzes, quiz quizzes, branch branches,
  niche niches, ash ashes, embryo embryos, volcano volcanoes, species species,
  self selves, leaf leaves, loaf loaves, hoof hooves, dwarf dwarves, thief thieves,
  half-life half-lives, midwife midwives, chairman chairmen, grandchild grandchildren,
  layperson laypeople, forefoot forefeet, eyetooth eyeteeth, goose geese, dormouse dormice,
  woodlouse woodlice, ox oxen, diagnosis diagnoses, basis bases, oasis oases, axis axes,
  meta-analysis meta-analyses, testis testes, arthritis arthritides, stimulus stimuli,
  nucleus nuclei, hippocampus hippocampi, gyrus gyri, focus foci, subcorpus subcorpora,
  subgenus subgenera, viscus viscera, bacterium bacteria, datum data, ovum ova, medium media,
  equilibrium equilibria, ganglion ganglia, criterion criteria, epiphenomenon epiphenomena,
  automaton automata, protozoon protozoa, polyhedron polyhedra, taxon taxa, vertebra vertebrae,
  alga algae, schema schemata, stoma stomata, apex apices, neocortex neocortices, helix helices,
  phalanx phalanges, tableau tableaux
  """

test "a term covers its plural, and one that's listed as a plural covers its singular" {
  for pair in nouns.split(',') {
    [one, many] = pair.words().list() else panic("each has two words")
    expect (pair, covers(one, many), covers(many, one)) == (pair, true, true)
    expect (pair, covers(one, "{many}'s"), covers(many, "{one}’s")) == (pair, true, true)
  }
}

test "any word of a term may be the plural one" {
  expect covers("conditioned stimulus", "Conditioned stimuli")
  expect covers("axis of symmetry", "axes of symmetry")
  expect covers("corpus luteum", "corpora lutea")
}

test "a term doesn't cover a word that only looks like its plural or its singular" {
  (one, other) = each(
    ("IT", "its"),
    ("US", "uses"),
    ("needles", "needless"),
    ("M", "Ms"),
    ("person", "persona"),
    ("colon", "cola"),
    ("operon", "opera"),
    ("cafe", "caves"),
    ("serf", "serves"),
    ("prix", "prices"),
    ("pus", "pi"),
    ("thesis", "these"),
  )
  expect not covers(one, other) and not covers(other, one)
}

test "a term's words have to come together, and in its order" {
  expect not covers(
    "confirmation bias",
    each("biases", "bias confirmation", "confirmation of bias"),
  )
}

test "“age” is too short a term to cover “aging”" { expect not covers("age", "aging") }

test "terms don't count, and don't make a case against the words around them" {
  draft = "Rats dream of mazes in slow-wave sleep: the hippocampus replays each turn."
  expect letters(draft) == ".....CCCCC.."
  expect letters(draft, terms: ["Slow-wave sleep", "hippocampus"]) == ".....TT.T..."
}

test "a term doesn't excuse the copying around it" {
  expect letters("The hippocampus replays the events of the day.", terms: ["hippocampus"])
    == "CTCCCCCC"
}

expect letters("Two sleep spindles, and sleep.", terms: ["sleep spindle", "", "?"]) == ".TT.."

test "a term that's listed without its hyphen isn't copying" {
  expect letters("During slow-wave sleep, the hippocampus replays it.", terms: [
    "slow wave sleep",
  ])[1..3] == "TT"
}

fn any_hyphenation() -> Text {
  "long{each(" ", "-", "–")}term{each(" ", "-")}memory{each(" ", "-")}trace"
}

test "a term is covered however it and the draft are hyphenated, and no part of it is" {
  listed = any_hyphenation()
  expect letters("So {any_hyphenation()}{each("", "s")} fade", terms: [listed]).replace("T", "")
    == ".."
  expect letters("A long term, or a memory trace", terms: [listed]) == "......."
}

expect letters("At a level", terms: ["A-level"]) == "..."

expect letters("Grown in-vitro", terms: ["in vitro"]) == ".T"

test "a term that has a number in brackets is covered, though the reading's is taken for a footnote" {
  term = each("calix[4]arene", "[2,2]paracyclophane rings", "vitamin [12] tablets")
  text = "Chemists mixed {term} with warm salty water."
  expect letters(text, reading: text, terms: [term]) == "CCTTCCCC"
}
