// The names that have been merged, and the part that each stands for.
import bytes { Bytes }

pub type Aliases { pub readonly parts: Map<Text, Text> = Map() }
  // A name leads straight to its part, and never to another name that's been merged.
  claim every _, part in @parts { not @parts.has(part) }

pub Aliases is Bytes

pub fn Aliases.new() -> Aliases { Aliases {} }

// A name that hasn't been merged stands for itself.
pub fn Aliases.part_of(self, name: Str) -> Text {
  claim result == (@parts.get(name) else name) and not @parts.has(result)

  @parts.get(name) else name
}

// Makes `name`, and all that stood for it, stand for `part`.
pub fn Aliases.merge(edit self, name: Str, part: Str) {
  require name != part, not @parts.has(name), not @parts.has(part)
  claim every other: Text {
    was = (old @parts).get(other)
    @parts.get(other) == if other == name or was == name { some(part) } else { was }
  }

  for _, edit known in @parts {
    if known == name { known = part }
  }

  @parts[name] = part
}
