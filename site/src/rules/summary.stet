// How much of a draft is in each category.
import ./verdict { Category }

pub data Share { key category: Category, words: Int, percent: Int }

pub fn shares_of(categories: [Category]) -> List<Share> {
  claim result.map(share => share.category) == Category.all
  claim every share in result {
    share.words == categories.count(other => other == share.category)
  }

  claim result.sum(share => share.words) == categories.size

  // Each percentage is less than one point from the truth, and together they make 100.
  claim every share in result { is_near(share.percent, share.words, categories.size) }
  claim categories.is_empty() or result.sum(share => share.percent) == 100

  proof counts_add_up(categories)
  total = categories.size
  var shares = List<Share>(), counted = 0
  for category in Category.all {
    words = categories.count(other => other == category)
    shares.push(Share {
      category,
      words,
      percent: percent_between(counted, counted + words, total),
    })

    counted += words
  }

  shares
}

spec fn is_near(percent: Int, part: Int, total: Int) -> Bool {
  if total == 0 { percent == 0 } else { -total < percent * total - part * 100 < total }
}

proof fn counts_add_up(categories: [Category]) {
  claim Category.all.sum(category => categories.count(other => other == category))
    == categories.size

  if categories.size > 0 { counts_add_up(categories[1..]) }
}

// Rounding where each share begins and ends, and not its size, keeps the total at 100.
fn percent_between(start: Int, end: Int, total: Int) -> Int {
  require 0 <= start <= end <= total
  claim is_near(result, end - start, total)

  rounded_percent(end, total) - rounded_percent(start, total)
}

fn rounded_percent(part: Int, total: Int) -> Int {
  require 0 <= part <= total
  claim if part == 0 { result == 0 } else if part == total { result == 100 }

  if total == 0 { 0 } else { (part * 200 + total) / (total * 2) }
}

// Rounding never makes a few words look like none, or nearly all look like all.
pub fn Share.percent_text(self, total: Int) -> Text {
  if @percent == 0 and @words > 0 { return "<1%" }
  if @percent == 100 and @words < total { return ">99%" }
  "{@percent}%"
}
