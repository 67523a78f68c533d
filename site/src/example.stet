// What a first visit shows. The authors and their readings are made up.
import ./rules/sources { Reading }

pub const readings: List<Reading> = [
  Reading {
    id: 1,
    author: "Okafor",
    author_kind: :people,
    year: "2021",
    title: "The Night Shift of the Brain",
    text: unwrap(okafor),
  },
  Reading {
    id: 2,
    author: "Lindqvist & Rao",
    author_kind: :people,
    year: "2019",
    title: "What the All-Nighter Costs",
    text: unwrap(lindqvist),
  },
]

pub const terms: List<Text> = [
  "slow-wave sleep",
  "hippocampus",
  "neocortex",
  "memory consolidation",
]

pub const draft: Text = unwrap("""
  I work until ten, so most of my studying happens after midnight. This week's readings made me
  wonder whether those hours are worth anything.

  Fresh memories are moved to the neocortex for permanent storage as the hippocampus repeats the
  experiences of the day in slow-wave sleep. The name for this is memory consolidation. Okafor
  (2021) calls the sleeping brain “an editor rather than an archivist.”

  The cost shows up quickly, because students who stayed awake all night recalled forty percent
  fewer words the next week. Cramming is not so much a shortcut through the labor of studying as a
  loan on which that labor is charged. From now on, I plan to close my laptop at one.
  """)

const okafor = """
  Sleep is not so much a pause in the work of learning as the shift in which that work is finished.
  During slow-wave sleep, the hippocampus replays the events of the day, and new memories are
  transferred to the neocortex for long-term storage. This process, known as memory consolidation,
  turns fragile traces into knowledge that lasts.

  The sleeping brain is an editor rather than an archivist. It strengthens the connections that
  matter and lets trivial details fade. People who rest after a difficult lesson often wake with a
  clearer grasp of the material than they had the night before.
  """

const lindqvist = """
  Many undergraduates treat sleep as a luxury that can be traded for extra hours of revision. The
  evidence suggests that this is a poor bargain. In our experiment, students who stayed awake all
  night recalled forty percent fewer words than classmates who slept for eight hours.

  Because exhaustion weakens attention, tired learners make more errors while believing that they
  are performing well. Caffeine restored their alertness, but it did little to restore their memory.
  A short nap recovered some of the loss, though never all of it.
  """

// Joins the lines of each paragraph.
fn unwrap(text: Str) -> Text {
  text.split_text("\n\n").map(paragraph => paragraph.replace("\n", " ")).join("\n\n")
}
