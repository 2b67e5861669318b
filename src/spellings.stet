// Chooses a spelling for each variable of a term, knowing only where each one is used.

// A variable's place in a term. Times count the binders and variables that a walk has passed.
pub data Usage {
  hint: Text,
  // Its scope is `start..end`.
  start: Size,
  end: Size,
  // When it's mentioned, in order. Its declaration counts, so two variables of one pattern clash.
  mentions: List<Size>,
  // A free name that a person wrote keeps its spelling, even if that's reserved.
  is_written: Bool = false,
}

// Returns a spelling for each variable. They come in the order that their scopes start, and when
// two clash, it's the later that gives up its hint.
pub fn choose(usages: [Usage], reserved: Set<Text>) -> List<Text> {
  // A new spelling differs from every hint, so that it never costs another variable its own.
  var inventor = Inventor { taken: Set.of(usages.map(usage => usage.hint)).union(reserved) }
  var holders = Map<Text, Holders>(), spellings = List<Text>()
  for usage in usages {
    is_allowed = usage.is_written or not reserved.has(usage.hint)
    is_kept = is_allowed and holders.get_or_insert(usage.hint, Holders {}).admit(usage)
    spellings.push(if is_kept { usage.hint } else { inventor.invent(usage.hint) })
  }

  spellings
}

// The variables that have kept one spelling, as the times when they're still to be mentioned. The
// soonest is last.
type Holders { upcoming: List<Size> = [] }

// Lets a variable keep the spelling too, unless a holder is mentioned in its scope.
fn Holders.admit(edit self, usage: Usage) -> Bool {
  while @upcoming.last() is some(time) and time < usage.start { _ = @upcoming.pop() }
  if @upcoming.last() is some(time) and time < usage.end { return false }

  // What's left comes after this scope, so the list stays in order.
  for time in reverse usage.mentions { @upcoming.push(time) }
  true
}

// Makes up spellings. It remembers each stem's last number, so as not to count from 1 every time.
type Inventor { taken: Set<Text>, last_numbers: Map<Text, Int> = Map() }

// Numbers a hint, so x becomes x1. An underscore keeps x1 from becoming x11.
fn Inventor.invent(edit self, hint: Str) -> Text {
  stem = if hint.bytes.last() is some('0'..='9') { "{hint}_" } else { "{hint}" }
  edit number = @last_numbers.get_or_insert(stem, 0)
  loop {
    number += 1
    spelling = "{stem}{number}"
    if not @taken.has(spelling) {
      @taken.add(spelling)
      return spelling
    }
  }
}
