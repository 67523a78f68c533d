import ../text/prose { Prose }
import ./vocabulary { tokens_of }

fn kind(draft: Str, source: Str) -> Kind? {
  ours = tokens_of(Prose(draft).words)
  compare(ours, tokens_of(Prose(source).words), List.filled(ours.size, true))?.kind
}

const corals = "When ocean temperatures rise, corals expel the algae that live in their tissues and turn completely white."
const cities = "The rise of industry, the growth of cities, and the expansion of the population were the three great developments of late nineteenth century American history."
const notes = "Students frequently overuse direct quotation in taking notes, and as a result they overuse quotations in the final paper."
const library = "Sleep is not so much a pause in the work of learning as the shift in which that work is finished."
const media = "Teenagers who spend more than three hours a day on social media face a higher risk of anxiety and depression."

test "a run of the source's words is copied, however much is around it" {
  (draft, source) = each(
    (corals, corals),
    (
      "My diving teacher once told me that reefs lose the algae that live in their tissues, which upset me.",
      corals,
    ),
    ("We all OVERUSE direct quotation, in taking notes!", notes),
  )
  expect kind(draft, source) == Kind.copied
}

test "swapping synonyms and moving clauses doesn't hide a source" {
  (draft, source) = each(
    (
      "When sea temperatures increase, corals eject the algae living in their tissues and become totally white.",
      corals,
    ),
    (
      "Corals go entirely white and release the algae inhabiting their tissue when the sea's heat climbs.",
      corals,
    ),
    (
      "The increase of industry, the expansion of towns, and the explosion of the population were three large factors of nineteenth century America.",
      cities,
    ),
    (
      "Students often use too many direct quotations when they take notes, resulting in too many of them in the final research paper.",
      notes,
    ),
    (
      "The danger of worry and depression is greater for adolescents spending over three hours daily on social media.",
      media,
    ),
  )
  expect kind(draft, source) == Kind.reworded
}

test "one reworded clause is found in two long sentences" {
  source = "Although the press is usually credited with spreading literacy across Europe, its first effect was to lower the price of books, which allowed merchants to build private libraries."
  draft = "For my family of weavers and dyers in Flanders, it served to reduce the cost of books, which let traders read at home in winter."
  expect kind(draft, source) == Kind.reworded
}

test "a frame that's filled with new words is a borrowed shape" {
  draft = "Revision is not so much a race against the clock of cramming as the habit in which that effort is rewarded."
  expect kind(draft, library) == Kind.shape
}

test "an honest paraphrase isn't flagged, though it has the same subject" {
  (draft, source) = each(
    (
      "Bleaching is a stress response: heat breaks up the partnership between corals and algae.",
      corals,
    ),
    ("A white reef is a sign that the ocean has been too warm for its corals.", corals),
    (
      "By 1900, factories had drawn so many people into American cities that the country was hard to recognize.",
      cities,
    ),
    (
      "Since the problem usually starts during note taking, students should copy down as little as they can.",
      notes,
    ),
    (
      "Heavy use of social media goes hand in hand with poorer mental health among teenagers.",
      media,
    ),
    ("Anxiety is one reason that parents limit social media.", media),
    ("We keep learning while we sleep.", library),
  )
  expect kind(draft, source) is none
}

test "stock phrases and everyday grammar belong to nobody" {
  expect kind(
    "On the other hand, it is important to note that cats purr.",
    "On the other hand, it is important to note that prices fell.",
  ) is none
  expect kind(
    "The king of the hill and the queen of the valley met in the spring.",
    "The cost of the war and the size of the debt grew in the autumn.",
  ) is none
  expect kind(
    "Nobody foresaw the effects of the war.",
    "Poets described the effects of the war for decades.",
  ) is none
}
