const shout = Revision { start: 5, removed: "two", added: "TWO!" }

expect shout.apply("two, two") == "two, TWO!"
expect shout.apply("é, one, two") == "é, one, TWO!"
expect shout.apply("one, three") is none
expect shout.apply("two or two") is none

test "a revision can always be undone" (before: Text, removed: Text, added: Text, after: Text) {
  revision = Revision { start: before.size, removed, added }
  expect revision.apply(before + removed + after) == before + added + after
  expect revision.reversed().apply(before + added + after) == before + removed + after
}
