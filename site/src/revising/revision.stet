// A change to a draft, which can be made later or undone without harming the rest of it.

// `start` counts bytes.
pub data Revision { start: Size, removed: Text, added: Text }

pub fn Revision.reversed(self) -> Revision {
  Revision { start: @start, removed: @added, added: @removed }
}

// The draft may have been edited since the revision was planned. If its words have only moved, it
// follows them, and if they've gone or it can't tell which they are, it returns none.
pub fn Revision.apply(self, draft: Str) -> Text? {
  // Nothing is lost but the words that were meant to go.
  claim if result is some(revised) {
    any at in 0..=draft.size - @removed.size { is_made_at(self, draft.bytes, revised.bytes, at) }
  }

  // If its words are still in their place, it isn't refused, and it's those that are replaced.
  claim if draft.slice(@start, @start + @removed.size) == @removed {
    result is some(revised) and is_made_at(self, draft.bytes, revised.bytes, @start)
  }

  at = try @locate(draft)
  if draft.slice(at, at + @removed.size) != @removed { return none }
  draft[..at] + @added + draft[at + @removed.size..]
}

spec fn is_made_at(revision: Revision, draft: [u8], revised: [u8], at: Int) -> Bool {
  end = at + revision.removed.size
  draft[at..end] == revision.removed.bytes
    and revised == draft[..at] + revision.added.bytes + draft[end..]
}

fn Revision.locate(self, draft: Str) -> Int? {
  if draft.slice(@start, @start + @removed.size) == @removed { return @start }
  if draft.count(@removed) == 1 { draft.bytes.find_bytes(@removed) } else { none }
}
