# Reviews

## 2027-01-08, of 0bbe074

I tried about 170 drafts by hand, with odd numbers, names, pages, blocks and pasted text, through the review, Quote it and the style's button. I also tried two tabs, full storage, each Undo, a repeated sentence, a repeated reading and a 320px phone. None of 12,000 jumbled drafts panicked. In 20,000 generated essays, the style's button never left work for a second press, or changed the reference list or the number of warnings. In Chromium, with 100,000 words of readings and a 10,000-word draft, the first check took 2 seconds and a keystroke about half a second.

### Bugs, worst first

Each was seen on the built page, in Chromium. The one reading is by Jin Lee, 2020, and the style is APA.

**1. Quote it cuts the end off a formula, a unit or a number, and ticks the result.**

- Reading: `The dissolved gas that harms reefs is CO₂.`
- Draft: `I read that the dissolved gas that harms reefs is CO₂, which worries me.` Press Quote it, and accept its first choice.
- Right: `“… is CO₂” (Lee, 2020), which worries me.` README.md says that it puts in the source's exact words.
- Got: `I read that “the dissolved gas that harms reefs is CO” (Lee, 2020)₂, which worries me.`, and "Quoted exactly". Lee is now quoted as naming another gas.
- In the same way, `about 40 m².` becomes `about 40 m” (Lee, 2020)².`, and `adults aged 65+.` becomes `adults aged 65” (Lee, 2020)+.`

**2. A quotation that changes a number is called exact.** Each of these drafts is `Lee says “…” (p. 4).` None should get a tick, since it gives another number than Lee does. Each gets "Quoted exactly from Jin Lee (2020), with credit."

| The reading | Between her marks |
|-|-|
| `In summer the water holds 10⁶ cells per litre.` | `the water holds 10⁹ cells per litre` |
| `The dose was set at 10⁻³ grams per litre.` | `the dose was set at 10³ grams per litre` |
| `Then add ¼ cup of salt to the tank.` | `add ¾ cup of salt to the tank` |
| `In the trial each child was given .5 mg of the drug.` | `each child was given 5 mg of the drug` |

It goes wrong the other way too. For `We know rising CO₂ makes the ocean more acidic every year.`, her `“rising CO2 makes the ocean more acidic every year”` is warned of as an inexact quotation, though README.md says that typography is ignored.

**3. A sentence that begins with a number can be taken for part of the one before.** That gives false credit, and can erase her writing. The reading is `In all, 40% of reefs have already lost their living coral cover.`

- Draft: `Lee (2020) studies reefs. “40% of reefs have already lost their living coral cover” (Smith, 2017, p. 4).`
  - Right: "Quotation without credit", by README.md's **Citing someone else**. That's what she gets if the quotation begins at `“Reefs have`.
  - Got: "Quoted exactly from Jin Lee (2020), with credit.", though she has put the words down to Smith.
- Draft: `Is it too late? 40% of reefs have now shed their live coral cover.` Press Quote it, and accept its first choice.
  - Right: `Is it too late?` stays, since it's another sentence, and all her own.
  - Got: the whole draft becomes `According to Lee (2020), “In all, 40% of reefs have already lost their living coral cover.”` The preview shows that, but there's no notice of a loss.

**4. A `>` line that has quotation marks, and words after them, is misjudged and then mangled.** The reading is `When ocean temperatures rise, corals expel the algae that live in their tissues.`

- Draft: `> “Corals expel the algae which live in their tissues,” Lee (2020) warns.` Press Correct the quotation, and accept.
  - Right: "which" becomes "that", and the rest stays. README.md says that words in marks are only mended where they stand.
  - Got: `> “Corals expel the algae that live in their tissues. (Lee, 2020)`. Her closing mark and `Lee (2020) warns` have gone, with no notice.
- The same draft with "that" is exact, and should just get its tick. It gets the tick, and also "This quotation isn’t in your readings word for word, so it isn’t counted as quoted."

**5. Two small slips in what the page writes.**

- Put `Heat hurts (Lee, 2020, pp. 4, 9).` into MLA and back. It should have `pp. 4, 9` again, as APA has for several pages. It has `(Lee, 2020, p. 4, 9)`.
- In Hide the source and try again, write `Heat harms reefs in the U.S.` and keep the citation. It should give `U.S. (Lee, 2020).` It gives `Heat harms reefs in the U.S (Lee, 2020).`

### For the owner to decide

README.md allows these, or is silent, but each could hurt a student.

- **The style's button changes parentheses that aren't citations.** In APA, `The World Health Organization (WHO) says` gets `(WHO, 2020)`. With a reading by Ann Washington, `a wet state (Washington)` gets `(Washington, 2020)`. The page doesn't show what it changed, its Undo goes after 10 seconds, and Ctrl+Z doesn't bring the text back.
- **A confidence interval is taken for a footnote.** Quote it turns a reading's `95% CI [2, 8], in both groups` into `95% CI, in both groups`, with a tick. Quoting it as `95% CI [20, 80]` gets a tick too. APA writes intervals in that form.
- **Whole sentence drops her other citations with no notice.** A paraphrase that ends `(Lee, 2020; Smith, 2017)` opens on that choice, and loses Smith.
- **Quote it can misspell a word that was wrapped at its own hyphen.** A reading's `low-` and `income`, on two lines, are quoted as `lowincome`, with a tick, unless either text has `low-income` elsewhere.
- **A table of contents turns off the reference list and the style's button.** All that follows its line `References` is taken for her own list, and the page doesn't say so.
- **A sign that's set off by a space isn't compared.** `5` gets a tick for a reading's `− 5` or `5 %`. So does `+3` for `±3`.
- **A surname that's also a word gives credit.** With a reading by Wei He, `He says that “…”` gets a tick, though it names nobody.
- **A cut can reverse the meaning.** `“bleaching is … always fatal to the colony”` gets a tick for `Bleaching is not always fatal to the colony.`

## 2027-01-08, a second review, of 75c7a5b

I looked where the first review didn't: how readings arrive (narrow columns, double spacing, transcripts, footnotes, text files), the terms field, Correct the quotation, rewrites, 59 ways to write an author, the reference list, and restarting the browser. All of it was on the built page, in Chromium, with about 200 drafts by hand. In 423 generated uses of Quote it and its kin, each got its tick and kept her page and her other sentences, but six showed bug 2. Nothing panicked or was lost on a restart. A 370,000-word reading opened in 3 seconds. The slowest keystroke took 4 seconds, in a 4,400-word copied draft that had no full stops.

### Bugs, worst first

The one reading is by Jin Lee, 2020, and the style is APA. To press a button is also to accept its first choice. The first review's bugs aren't repeated.

**1. Whole sentence can quote just the end of a sentence, and so reverse what the author said.** The reading is pasted from a narrow column:

    We found no evidence that the
    MMR vaccine causes autism in young
    children or harms their development.

- Draft: `The MMR vaccine leads to autism in small children or damages their development.` Press Quote it.
- Right: the whole sentence, from `We found no evidence`. That's what she gets if the reading is on one line.
- Got: `According to Lee (2020), “MMR vaccine causes autism in young children or harms their development.”`, with a tick. The original under her line is cut in the same place, so nothing shows her that it's wrong.
- It happens on one line too. For `There is no evidence that Sen. Brown misled the voters about the cost of the new law.`, the draft `Brown deceived the voters about the price of the new statute.` becomes `According to Lee (2020), “Brown misled the voters about the cost of the new law.”` "Gov." does the same.

**2. Correct the quotation replaces her whole sentence if a word outside the marks matches too.** The reading, here and in bugs 5 and 6, is `When ocean temperatures rise, corals expel the algae that live in their tissues.`

- Draft: `Sadly, corals “expel the algae which live in their tissues,” says Lee (2020), my tutor.` Press Correct the quotation.
- Right: "which" becomes "that", and the rest stays, as it does with `Sadly, they “expel…`. README.md says that words in marks are only mended where they stand.
- Got: `According to Lee (2020), “When ocean temperatures rise, corals expel the algae that live in their tissues.”` The preview shows that, but there's no other choice, and no notice that her words will go.

**3. A term that has a comma can't be listed, and still counts as copying.**

- Reading: `The enzyme fructose 1,6-bisphosphate aldolase splits the sugar in two.`
- Type or paste the term `fructose 1,6-bisphosphate aldolase`, and press Enter. Draft: `I studied the enzyme fructose 1,6-bisphosphate aldolase.`
- Right: three words of a term, and no warning. SPEC.md says that listed terms never count as copying.
- Got: two terms, `fructose 1` and `6-bisphosphate aldolase`, of which neither covers a word. The draft gets "Copied run", and is 71% copied and 0% terms.

**4. Quote it turns inches into feet, or drops them, and ticks the result.** README.md says that it puts in the source's exact words.

- Reading and draft: `The fish were 5" long and the corals were 12" wide at the edge of the reef.` Press Quote it.
  - Right: the quotation still gives 5 and 12 inches.
  - Got: `“The fish were 5' long and the corals were 12' wide at the edge of the reef.”` Before that, `long and the corals were 12` is warned of as a "Quotation without credit", though she has quoted nothing.
- Reading: `Adult fish in the shallow lagoon grow to 12" in a year.` The draft is the same, with `12 inches`.
  - Right: the unit stays.
  - Got: `“Adult fish in the shallow lagoon grow to 12 in a year” (Lee, 2020).`

**5. A sentence that ends with a single letter is joined to the next.** It does the harm of the first review's bug 3, with no number in sight.

- Draft: `Lee (2020) works in the U.S. Smith (2017) says “corals expel the algae that live in their tissues.”`
  - Right: "Quotation without credit", as with `in Canada.`, by README.md's **Citing someone else**.
  - Got: "Quoted exactly from Jin Lee (2020), with credit."
- Draft: `So do I. Corals eject the algae that reside in their tissues.` Press Quote it.
  - Right: `So do I.` stays.
  - Got: it's erased, with no notice.

**6. Three small slips in what the page writes.**

- Correct `Lee (2020) says “the corals expel the algae that live in their tissues” (p. 4).` It should drop her stray "the". It gives `says “rise, corals expel the algae…”`. Likewise `“when ocean temperatures rise, corals expel them”` becomes `“… corals expel the”`. Both get a tick.
- Correct `Lee (2020) says “corals … expel the algae that lives in their tissues” (p. 4).` There should be no notice, since the result is all quoted. It says "Your quotation “corals” will no longer count as quoted."
- `(American Psychological Association [APA], 2020)` is APA's form for a first citation. Not among your readings should close its bracket, and shows `American Psychological Association [APA (2020)`.

### For the owner to decide

README.md allows these, or is silent, but each could hurt a student.

- **A footnote's number without brackets spoils a good quotation.** A raised number is often pasted as `their tissues.12 Coastal towns`. Her faithful quotation across that is called inexact, and Correct the quotation puts the 12 into it. For `rose to 40.12 Coastal`, it changes her `40` to `40.12`, with a tick. Whole sentence quotes all the sentences that such numbers join. `[a]` and `[citation needed]` are quoted too.
- **A reading with a blank line after each line hides paraphrases.** With bug 2's reading broken that way after `rise,` and `that`, `When sea temperatures increase, corals eject the algae that reside in their tissues.` gets no warning. Of 200 generated paraphrases, 48% of the words were unmatched with such lines of 40 characters, and 12% with lines of 72. Without the blank lines it was under 1%.
- **Any surname in the sentence beats the quotation's own citation.** `“Lee's words” (Rao, 2018), and “Rao's words” (Lee, 2020)` gets two ticks. In MLA, Lee's own words get a tick when they're cited to her other reading, as `(Lee and Rao 4)`.
- **A work that shares one surname with a reading is taken for it.** `(Smith & Lee, 2001)` gives Lee's quotation a tick, puts Lee (2020) in the list, and is missing from Not among your readings.
- **An indented block is counted as copied**, even with its credit, though that's how both styles set a long quotation. Only `>` makes a block.
- **Letters after a name are taken for initials.** `Jin Lee, RN` is cited as `(Jin Lee, 2020)`, and listed as `Jin Lee, R. N.` So are MPH and M.D. The form's preview shows the citation, but **Limits** doesn't have this.
- **Punctuation can change a quotation's meaning and keep its tick**: `1-2 tablet` for `1/2 tablet`, `5'` for `5"`, and `resign` for `re-sign`.
- **A transcript with no full stops is shown whole** under a quotation without credit. For 8,000 words, the warning was 15,000 pixels tall, with its buttons at the bottom.
- **A text file in UTF-16 or Windows-1252 is refused** with "That file has no plain text", which sends her looking for the wrong fault.
