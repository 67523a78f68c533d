// Finds the link that a text ends with.
import unicode

const openings: List<Text> = ["http://", "https://", "www.", "doi:"]

// What comes before the link, and the link, if the last word is one.
pub fn split_at_link(text: Str) -> (Str, Str)? {
  last = try unicode.words(text).last()
  if not openings.any(opening => last.lower_ascii().starts_with(opening)) { return none }
  (unicode.trim(unicode.trim(text).trim_suffix(last)), last)
}
