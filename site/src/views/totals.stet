import ../desk
import ../rules/summary { shares_of }
import ../rules/verdict { Category }

table label(category: Category) -> Str {
  :quoted    => "Quoted"
  :copied    => "Copied"
  :close     => "Closely paraphrased"
  :term      => "Technical terms"
  :unmatched => "Unmatched"
}

pub view Totals() {
  live shares = shares_of(desk.checked.categories)
  live total = desk.checked.categories.size

  <section class="totals" aria-label="Summary">
    <div class="bar" aria-hidden="true">
      for share in @shares {
        if share.words > 0 {
          <span class="is-{share.category.name}" style.flex-grow="{share.words}"></span>
        }
      }
    </div>
    <dl>
      for share in @shares {
        <div class="is-{share.category.name}">
          <dt>{label(share.category)}</dt>
          <dd>
            <b>{share.percent_text(@total)}</b> " "
            <small>{share.words.with_noun("word", "words")}</small>
          </dd>
        </div>
      }
    </dl>
    <p class="scope">{scope(desk.readings.size)}</p>
  </section>
}

fn scope(readings: Int) -> Text {
  if readings == 0 {
    return "Nothing has been compared, because there are no readings yet."
  }

  "Compared only with the {readings.with_noun("reading", "readings")} above. "
    + "Unmatched doesn’t mean original, and a borrowed idea still needs a citation."
}
