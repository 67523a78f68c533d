import ../display/comparison { Comparison, Fragment, Reach, Thread }
import ../rules/warnings { Concern }

table title(concern: Concern) -> Str {
  :copied     => "Copied run"
  :reworded   => "Close paraphrase"
  :shape      => "Borrowed shape"
  :uncredited => "Quotation without credit"
  :misquoted  => "Inexact quotation"
}

table explanation(concern: Concern, has_swaps: Bool, is_reordered: Bool) -> Str {
  :copied or :reworded | true  | true  => "Words were swapped, and clauses reordered."
  :copied or :reworded | true  | false => "Words were swapped, but the phrasing is still the source’s."
  :copied or :reworded | false | true  => "These are the source’s phrases in a new order."
  :copied              | false | false => "These are the source’s words, in the source’s order."
  :reworded            | false | false => "Only small changes were made."
  :shape               | _     | _     => "New words were put into the source’s frame."
  :uncredited          | _     | _     => "The words are exact, but their author isn’t named."
  :misquoted           | _     | _     => "What’s in the quotation marks isn’t quite what the source says."
}

// A warning: the student's sentence, with the source's own words laid under it.
pub view Evidence(comparison: Comparison, children: view()) {
  // The thread that the pointer is on.
  var lit: Int? = none

  <article class="evidence concern-{comparison.concern.name}">
    <header>
      <h3>{title(comparison.concern)}</h3>
      <p>
        if comparison.wrong_detail is some(detail) {
          "The words are exact, but they’re cited with the {detail.name} of another reading."
        } else {
          {
            explanation(
              comparison.concern,
              not comparison.swaps.is_empty(),
              comparison.is_reordered,
            )
          }
        }
      </p>
    </header>
    <p class="yours">
      <Fragments
        fragments={comparison.draft.fragments}
        threads={comparison.threads}
        lit={edit @lit}
      />
    </p>
    <Loom comparison={comparison} lit={edit @lit}/>
    <blockquote>
      <span class="original">
        <Fragments
          fragments={comparison.source.fragments}
          threads={comparison.threads}
          lit={edit @lit}
        />
      </span>
      " "
      <cite>{comparison.reading_name}</cite>
    </blockquote>
    if not comparison.swaps.is_empty() {
      <ul class="swaps" aria-label="Swapped words">
        for i, swap in comparison.swaps key i {
          <li
            class.lit={@lit == swap.thread}
            on.pointerenter={@lit = swap.thread}
            on.pointerleave={@lit = none}
          >
            "{swap.original} → " <b>{swap.replacement}</b>
          </li>
        }
      </ul>
    }
    children()
  </article>
}

view Fragments(fragments: [Fragment], threads: [Thread], edit lit: Int?) {
  for i, fragment in fragments key i {
    if fragment.thread is some(thread) {
      <mark
        class="tone-{threads[thread].tone.name}"
        class.lit={@lit == thread}
        on.pointerenter={@lit = thread}
        on.pointerleave={@lit = none}
      >
        {fragment.text}
      </mark>
    } else {
      {fragment.text}
    }
  }
}

// Both sentences in miniature, with a dash for each word. Threads cross where clauses were moved.
view Loom(comparison: Comparison, edit lit: Int?) {
  <div class="loom" aria-hidden="true">
    <div class="labels"><span>"Yours"</span><span>"Source"</span></div>
    <svg viewBox="0 0 1000 60" preserveAspectRatio="none">
      <path class="words" d={dashes(comparison.draft.words, 0)}/>
      <path class="words" d={dashes(comparison.source.words, 55)}/>
      for i, thread in comparison.threads key i {
        <g
          class="tone-{thread.tone.name}"
          class.lit={@lit == i}
          on.pointerenter={@lit = i}
          on.pointerleave={@lit = none}
        >
          <path class="thread" d={ribbon(thread.draft, thread.source)}/>
          <path d={dashes([thread.draft], 0) + dashes([thread.source], 55)}/>
        </g>
      }
    </svg>
  </div>
}

fn dashes(words: [Reach], top: Int) -> Text {
  words.map(word => "M{word.from} {top}H{word.to}v5H{word.from}Z").join("")
}

fn ribbon(top: Reach, bottom: Reach) -> Text {
  "M{top.from} 5C{top.from} 30 {bottom.from} 30 {bottom.from} 55"
    + "H{bottom.to}C{bottom.to} 30 {top.to} 30 {top.to} 5Z"
}
