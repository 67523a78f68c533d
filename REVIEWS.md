# Reviews

## 2027-01-08, of 0bbe074

I tried about 170 drafts by hand, with odd numbers, names, pages, blocks and pasted text, through the review, Quote it and the style's button. I also tried two tabs, full storage, each Undo, a repeated sentence, a repeated reading and a 320px phone. None of 12,000 jumbled drafts panicked. In 20,000 generated essays, the style's button never left work for a second press, or changed the reference list or the number of warnings. In Chromium, with 100,000 words of readings and a 10,000-word draft, the first check took 2 seconds and a keystroke about half a second.

### Bugs, worst first

Each was seen on the built page, in Chromium. The one reading is by Jin Lee, 2020, and the style is APA.

**1. Quote it cuts the end off a formula, a unit or a number, and ticks the result.**

- Reading: `The dissolved gas that harms reefs is CO₂.`
- Draft: `I read that the dissolved gas that harms reefs is CO₂, which worries me.` Press Quote it, and accept its first choice.
- Right: `“… is CO₂” (Lee, 2020), which worries me.` README.md says that it puts in the source's exact words.
- Got: `I read that “the dissolved gas that harms reefs is CO” (Lee, 2020)₂, which worries me.`, and "Quoted exactly". Lee is now quoted as naming another gas.
- In the same way, `about 40 m².` becomes `about 40 m” (Lee, 2020)².`, and `adults aged 65+.` becomes `adults aged 65” (Lee, 2020)+.`

**2. A quotation that changes a number is called exact.** Each of these drafts is `Lee says “…” (p. 4).` None should get a tick, since it gives another number than Lee does. Each gets "Quoted exactly from Jin Lee (2020), with credit."

| The reading | Between her marks |
|-|-|
| `In summer the water holds 10⁶ cells per litre.` | `the water holds 10⁹ cells per litre` |
| `The dose was set at 10⁻³ grams per litre.` | `the dose was set at 10³ grams per litre` |
| `Then add ¼ cup of salt to the tank.` | `add ¾ cup of salt to the tank` |
| `In the trial each child was given .5 mg of the drug.` | `each child was given 5 mg of the drug` |

It goes wrong the other way too. For `We know rising CO₂ makes the ocean more acidic every year.`, her `“rising CO2 makes the ocean more acidic every year”` is warned of as an inexact quotation, though README.md says that typography is ignored.

**3. A sentence that begins with a number can be taken for part of the one before.** That gives false credit, and can erase her writing. The reading is `In all, 40% of reefs have already lost their living coral cover.`

- Draft: `Lee (2020) studies reefs. “40% of reefs have already lost their living coral cover” (Smith, 2017, p. 4).`
  - Right: "Quotation without credit", by README.md's **Citing someone else**. That's what she gets if the quotation begins at `“Reefs have`.
  - Got: "Quoted exactly from Jin Lee (2020), with credit.", though she has put the words down to Smith.
- Draft: `Is it too late? 40% of reefs have now shed their live coral cover.` Press Quote it, and accept its first choice.
  - Right: `Is it too late?` stays, since it's another sentence, and all her own.
  - Got: the whole draft becomes `According to Lee (2020), “In all, 40% of reefs have already lost their living coral cover.”` The preview shows that, but there's no notice of a loss.

**4. A `>` line that has quotation marks, and words after them, is misjudged and then mangled.** The reading is `When ocean temperatures rise, corals expel the algae that live in their tissues.`

- Draft: `> “Corals expel the algae which live in their tissues,” Lee (2020) warns.` Press Correct the quotation, and accept.
  - Right: "which" becomes "that", and the rest stays. README.md says that words in marks are only mended where they stand.
  - Got: `> “Corals expel the algae that live in their tissues. (Lee, 2020)`. Her closing mark and `Lee (2020) warns` have gone, with no notice.
- The same draft with "that" is exact, and should just get its tick. It gets the tick, and also "This quotation isn’t in your readings word for word, so it isn’t counted as quoted."

**5. Two small slips in what the page writes.**

- Put `Heat hurts (Lee, 2020, pp. 4, 9).` into MLA and back. It should have `pp. 4, 9` again, as APA has for several pages. It has `(Lee, 2020, p. 4, 9)`.
- In Hide the source and try again, write `Heat harms reefs in the U.S.` and keep the citation. It should give `U.S. (Lee, 2020).` It gives `Heat harms reefs in the U.S (Lee, 2020).`

### For the owner to decide

README.md allows these, or is silent, but each could hurt a student.

- **The style's button changes parentheses that aren't citations.** In APA, `The World Health Organization (WHO) says` gets `(WHO, 2020)`. With a reading by Ann Washington, `a wet state (Washington)` gets `(Washington, 2020)`. The page doesn't show what it changed, its Undo goes after 10 seconds, and Ctrl+Z doesn't bring the text back.
- **A confidence interval is taken for a footnote.** Quote it turns a reading's `95% CI [2, 8], in both groups` into `95% CI, in both groups`, with a tick. Quoting it as `95% CI [20, 80]` gets a tick too. APA writes intervals in that form.
- **Whole sentence drops her other citations with no notice.** A paraphrase that ends `(Lee, 2020; Smith, 2017)` opens on that choice, and loses Smith.
- **Quote it can misspell a word that was wrapped at its own hyphen.** A reading's `low-` and `income`, on two lines, are quoted as `lowincome`, with a tick, unless either text has `low-income` elsewhere.
- **A table of contents turns off the reference list and the style's button.** All that follows its line `References` is taken for her own list, and the page doesn't say so.
- **A sign that's set off by a space isn't compared.** `5` gets a tick for a reading's `− 5` or `5 %`. So does `+3` for `±3`.
- **A surname that's also a word gives credit.** With a reading by Wei He, `He says that “…”` gets a tick, though it names nobody.
- **A cut can reverse the meaning.** `“bleaching is … always fatal to the colony”` gets a tick for `Bleaching is not always fatal to the colony.`
