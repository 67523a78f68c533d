// Remembers what the search found for each sentence. A keystroke changes one sentence, so the rest
// of a long draft needn't be aligned again.
import ../matching/vocabulary { Token }
import ../text/span { Span }
import ./library { Library, Original }
import ./sources { Reading }

// The answers hold only for the readings that they came from.
pub type Searches { readings: List<Reading>, answers: Map<Text, List<Original>> }

pub const no_searches = Searches { readings: [], answers: Map() }

// Finds the originals of every sentence. Their links count words from the start of the draft.
pub fn search(
  library: Library,
  draft: [Token],
  sentences: [Span],
  free: [Bool],
  earlier: Searches,
) -> (List<Original>, Searches) {
  readings = library.sources.map(source => source.reading)
  can_reuse = earlier.readings == readings
  var originals = List<Original>(), answers = Map<Text, List<Original>>()
  for sentence in sentences {
    (tokens, is_free) = (draft[sentence.start..sentence.end], free[sentence.start..sentence.end])
    question = question_for(tokens, is_free)
    answer = match earlier.answers.get(question) {
      some(known) if can_reuse => copy known
      else => library.originals(tokens, is_free)
    }

    originals += answer.map(original => moved(original, sentence.start))
    answers[question] = answer
  }

  (originals, Searches { readings, answers })
}

// All that the search's answer depends on. A token's other fields follow from its key.
fn question_for(tokens: [Token], free: [Bool]) -> Text {
  var question = ""
  for at, token in tokens { question.add("{token.key} {token.role.name} {free[at]}\n") }
  question
}

fn moved(take original: Original, distance: Int) -> Original {
  for edit link in original.closeness.links { link.draft += distance }
  original
}
