// Chooses a spelling for each variable of a term, knowing only where each one is used.

// A variable's place in a term. Times count the binders and variables that a walk has passed.
pub data Usage {
  hint: Text,
  // Its scope is `start..end`.
  start: Size,
  end: Size,
  // When it's mentioned, in order. Its declaration counts, so two variables of one pattern clash.
  mentions: List<Size>,
  kind: Kind = :bound,
}

// The first two are free names. One that a person wrote keeps its spelling, even if that's
// reserved.
pub type Kind = written | fresh | bound

// A user's way of respelling, which makes an offer for a hint and a number.
pub type Respell = fn(Str, Int) -> Text

pub data RepeatedOffer { hint: Text }

// Whether `earlier` is mentioned in the scope of `later`, which would capture it if the two were
// spelled alike.
pub spec fn clashes(earlier: Usage, later: Usage) -> Bool {
  any time in earlier.mentions { later.start <= time < later.end }
}

// Whether the variable is mentioned anywhere after its declaration.
pub spec fn is_used(usage: Usage) -> Bool {
  any time in usage.mentions { time > usage.start }
}

// Whether the variable would bind nothing if it were spelled this way.
pub spec fn binds_nothing(usage: Usage, spelling: Text, wildcard: Text?) -> Bool {
  usage.kind == :bound and spelling == wildcard
}

// Returns a spelling for each variable. They come in the order that their scopes start, and when
// two clash, it's the later that gives up its hint.
pub fn choose(
  usages: [Usage],
  reserved: Set<Text>,
  respell: Respell? = none,
  wildcard: Text? = none,
) -> List<Text> fails RepeatedOffer {
  require every at in 1..usages.size { usages[at - 1].start <= usages[at].start }
  require every usage in usages {
    usage.mentions.is_sorted() and every time in usage.mentions { time < usage.end }
  }

  claim if respell is none { succeeds }
  claim if succeeds { result.size == usages.size }
  claim if succeeds { never_captures(usages, result, wildcard) }
  claim if succeeds { keeps_hints(usages, result, reserved, wildcard) }
  claim if succeeds { keeps_wildcards(usages, result, wildcard) }
  claim if succeeds {
    every at, spelling in result {
      spelling == usages[at].hint or every other in usages { spelling != other.hint }
    }
  }

  claim if succeeds {
    every at, spelling in result {
      usages[at].kind == :written
        or binds_nothing(usages[at], spelling, wildcard)
        or not reserved.has(spelling)
    }
  }

  // A new spelling differs from every hint, so that it never costs another variable its own.
  var inventor = Inventor { taken: Set.of(usages.map(usage => usage.hint)) }
  if wildcard is some(spelling) { inventor.taken.add(spelling) }

  var holders = Map<Text, Holders>(), spellings = List<Text>()
  for at, usage in usages {
    invariant spellings.size == at

    // The spellings so far capture nothing, and keep the hints that they can.
    invariant never_captures(usages, spellings, wildcard)
    invariant keeps_hints(usages, spellings, reserved, wildcard)

    // A spelling that was invented is nobody else's, then or later.
    invariant every other in usages { inventor.taken.has(other.hint) }
    invariant if wildcard is some(spelling) { inventor.taken.has(spelling) }
    invariant every spelling in spellings { inventor.taken.has(spelling) }
    invariant every i in 0..at {
      spellings[i] == usages[i].hint or every other in usages { spellings[i] != other.hint }
    }

    // The holders have every mention that's still to come, and only true ones.
    invariant every i in 0..at {
      if spellings[i] == usages[i].hint and not binds_nothing(usages[i], spellings[i], wildcard) {
        every time in usages[i].mentions {
          time < usages[at - 1].start
            or (holders.get(spellings[i]) is some(held) and held.upcoming.has(time))
        }
      }
    }

    invariant every hint, held in holders {
      every time in held.upcoming {
        any i in 0..at {
          spellings[i] == hint
            and usages[i].mentions.has(time)
            and not binds_nothing(usages[i], hint, wildcard)
        }
      }
    }

    is_kept = if usage.kind == :bound and usage.hint == wildcard {
      // A wildcard clashes with nothing. But it binds nothing, so a variable that's used can't be
      // one.
      usage.mentions.all(time => time <= usage.start)
    } else {
      is_allowed =
        usage.kind == :written or (usage.hint != wildcard and not reserved.has(usage.hint))
      is_allowed and holders.get_or_insert(usage.hint, Holders {}).admit(usage)
    }

    spellings.push(
      if is_kept { usage.hint } else { inventor.invent(usage.hint, reserved, respell) }
    )
  }

  spellings
}

// No two variables that clash are spelled alike, unless one is a wildcard.
pub spec fn never_captures(usages: [Usage], spellings: [Text], wildcard: Text?) -> Bool {
  spellings.size <= usages.size and every later in 0..spellings.size {
    every earlier in 0..later {
      if spellings[earlier] == spellings[later] {
        not clashes(usages[earlier], usages[later])
          or binds_nothing(usages[earlier], spellings[earlier], wildcard)
          or binds_nothing(usages[later], spellings[later], wildcard)
      }
    }
  }
}

// A variable only loses its hint if that's reserved, or is how one that it clashes with is spelled,
// and never to a wildcard. `keeps_wildcards` has the rule for those that are hinted as wildcards.
pub spec fn keeps_hints(
  usages: [Usage],
  spellings: [Text],
  reserved: Set<Text>,
  wildcard: Text?,
) -> Bool {
  spellings.size <= usages.size and every later in 0..spellings.size {
    spellings[later] == usages[later].hint
      or (usages[later].hint == wildcard and usages[later].kind != :written)
      or (reserved.has(usages[later].hint) and usages[later].kind != :written)
      or any earlier in 0..later {
        spellings[earlier] == usages[later].hint
          and clashes(usages[earlier], usages[later])
          and not binds_nothing(usages[earlier], spellings[earlier], wildcard)
      }
  }
}

// A bound variable is spelled as the wildcard exactly when that's its hint and nothing uses it. A
// fresh name never is.
pub spec fn keeps_wildcards(usages: [Usage], spellings: [Text], wildcard: Text?) -> Bool {
  spellings.size <= usages.size and every at, spelling in spellings {
    match usages[at].kind {
      :bound => (spelling == wildcard) == (usages[at].hint == wildcard and not is_used(usages[at]))
      :fresh => spelling != wildcard
      :written => true
    }
  }
}

// The variables that have kept one spelling, as the times when they're still to be mentioned. The
// soonest is last.
type Holders { upcoming: List<Size> = [] }
  claim is_descending(@upcoming)

spec fn is_descending(times: [Size]) -> Bool {
  every j in 0..times.size {
    every i in 0..j { times[i] >= times[j] }
  }
}

// Lets a variable keep the spelling too, unless a holder is mentioned in its scope.
fn Holders.admit(edit self, usage: Usage) -> Bool {
  proved require usage.mentions.is_sorted() and every time in usage.mentions { time < usage.end }

  claim result == every time in old @upcoming { time < usage.start or time >= usage.end }
  claim every time in old @upcoming { time < usage.start or @upcoming.has(time) }
  claim if result {
    every time in usage.mentions { @upcoming.has(time) }
  }

  claim every time in @upcoming {
    (old @upcoming).has(time) or (result and usage.mentions.has(time))
  }

  while @upcoming.last() is some(time) and time < usage.start { _ = @upcoming.pop() }
  if @upcoming.last() is some(time) and time < usage.end { return false }

  // What's left comes after this scope, so the list stays in order.
  for time in reverse usage.mentions { @upcoming.push(time) }
  true
}

// Makes up spellings. It remembers how far it has counted, so as not to start from 1 every time.
// The reserved words aren't copied into `taken`, since they may far outnumber a term's variables.
type Inventor {
  taken: Set<Text>,
  last_numbers: Map<Text, Int> = Map(),
  // All that the user's function has offered for each hint. None of it is usable any more.
  offers: Map<Text, Set<Text>> = Map(),
}

fn Inventor.invent(edit self, hint: Str, reserved: Set<Text>, respell: Respell?) -> Text
    fails RepeatedOffer {
  claim if respell is none { succeeds }
  claim if succeeds {
    not (old @taken).has(result) and @taken.has(result) and not reserved.has(result)
  }

  claim every word in old @taken { @taken.has(word) }

  spelling = if respell is some(own) {
    @first_offer(hint, reserved, own)
  } else {
    @numbered(hint, reserved)
  }

  @taken.add(spelling)
  spelling
}

// Only so many spellings are unusable, so this ends unless an offer is repeated.
fn Inventor.first_offer(edit self, hint: Str, reserved: Set<Text>, respell: Respell) -> Text
    fails RepeatedOffer {
  edit offers = @offers.get_or_insert(hint, Set())
  loop {
    spelling = respell(hint, offers.size + 1)
    if not offers.add(spelling) { fail RepeatedOffer { hint } }
    if not @taken.has(spelling) and not reserved.has(spelling) { return spelling }
  }
}

// Numbers a hint, so x becomes x1. An underscore keeps x1 from becoming x11. This never repeats
// itself, so it's spared the cost of remembering its offers.
fn Inventor.numbered(edit self, hint: Str, reserved: Set<Text>) -> Text {
  stem = if hint.bytes.last() is some('0'..='9') { "{hint}_" } else { "{hint}" }
  edit number = @last_numbers.get_or_insert(stem, 0)
  loop {
    number += 1
    spelling = "{stem}{number}"
    if not @taken.has(spelling) and not reserved.has(spelling) { return spelling }
  }
}
