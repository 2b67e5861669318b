// Why renaming keeps every variable's meaning. The survey notes each mention and each scope, so
// spellings that never clash by its notes are never misread in the tree.
//
// A part of a term starts at `time`, and its first bound variable has the number `count`. `firsts`
// has the first number of each binder around it, outermost first.

part of binders

// How long a walk takes over a term.
spec fn Sample.duration(self) -> Int {
  claim result >= 0

  match self {
    :variable(_, _) => 1
    :leaf(_) => 0
    :pair(left, right) => left.duration() + right.duration()
    :binder(_, body) => 1 + body.duration()
  }
}

spec fn Sample.bound_count(self) -> Int {
  claim result >= 0

  match self {
    :variable(_, _) | :leaf(_) => 0
    :pair(left, right) => left.bound_count() + right.bound_count()
    :binder(pattern, body) => pattern.hints.size + body.bound_count()
  }
}

spec fn Numbering.firsts(self) -> [Int] { @scopes.map(scope => scope.first) }
spec fn Numbering.sizes(self) -> [Int] { @scopes.map(scope => scope.count) }

spec fn Numbering.has_entered(self, before: Numbering, size: Size) -> Bool {
  @count == before.count + size
    and @scopes == before.scopes + [Numbers { first: before.count, count: size }]
}

spec fn number_of(position: Position, firsts: [Int]) -> Int {
  if firsts.get(firsts.size - 1 - position.depth) is some(first) {
    first + position.index
  } else {
    -1
  }
}

spec fn is_among(time: Int, times: [Size]) -> Bool {
  any noted in times { noted == time }
}

spec fn Survey.is_sound(self) -> Bool {
  @numbering.count == @bound.size
    and @time > 0
    and (every _, times in @free { times.has(0) })
    and every usage in @bound { usage.kind == :bound }
}

// Whether the survey has every mention in this part, and the scope of each of its binders.
spec fn Survey.has_noted(self, term: Sample, time: Int, count: Int, firsts: [Int]) -> Bool {
  match term {
    :variable(:free(name), _) => @free.get(name) is some(times) and is_among(time, times)
    :variable(:bound(position), _) =>
      @bound.get(number_of(position, firsts)) is some(usage) and is_among(time, usage.mentions)
    :leaf(_) => true
    :pair(left, right) => @has_noted(left, time, count, firsts)
      and @has_noted(right, time + left.duration(), count + left.bound_count(), firsts)
    :binder(pattern, body) => {
      next = count + pattern.hints.size
      @has_scope(count, next, time, time + 1 + body.duration())
        and @has_noted(body, time + 1, next, firsts + [count])
    }
  }
}

// Whether the variables whose numbers are in `first..last` have the scope `start..end`.
spec fn Survey.has_scope(self, first: Int, last: Int, start: Int, end: Int) -> Bool {
  0 <= first
    and last <= @bound.size
    and every number in first..last { @bound[number].start == start and @bound[number].end == end }
}

// Whether this has all of an earlier survey's notes, except where scopes end below the number
// `count`.
spec fn Survey.keeps(self, earlier: Survey, count: Int) -> Bool {
  earlier.bound.size <= @bound.size
    and (every name, times in earlier.free {
      @free.get(name) is some(now) and times.is_prefix_of(now)
    })
    and every number, usage in earlier.bound {
      usage.mentions.is_prefix_of(@bound[number].mentions)
        and @bound[number].start == usage.start
        and @bound[number].kind == usage.kind
        and (number < count or @bound[number].end == usage.end)
    }
}

proof fn notes_are_kept(
  earlier: Survey,
  later: Survey,
  kept_from: Int,
  term: Sample,
  time: Int,
  count: Int,
  firsts: [Int],
) {
  about earlier.has_noted(term, time, count, firsts), later.keeps(earlier, kept_from)

  require earlier.has_noted(term, time, count, firsts),
    later.keeps(earlier, kept_from),
    kept_from <= count

  claim later.has_noted(term, time, count, firsts)
}

// What the first walk does to a part, and to a binder's two ends. These three are opaque so that
// the walk's proof only has to match them with the two lemmas below, which keeps its search short.
spec fn Survey.has_surveyed(self, before: Survey, was: Sample, now: Sample) -> Bool {
  opaque

  if before.is_sound() {
    @is_sound()
      and @keeps(before, 0)
      and was.is_like(now)
      and @numbering.scopes == before.numbering.scopes
      and @time == before.time + now.duration()
      and @bound.size == before.bound.size + now.bound_count()
      and (@error is none) == (before.error is none and was.is_scoped(@numbering.sizes()))
      and if @error is none {
        @has_noted(now, before.time, before.bound.size, @numbering.firsts())
      }
  }
}

spec fn Survey.has_entered(self, before: Survey, size: Size) -> Bool {
  opaque

  @time == before.time + 1
    and @error == before.error
    and identical(@free, before.free)
    and @numbering.has_entered(before.numbering, size)
    and before.bound.is_prefix_of(@bound)
    and @bound.size == before.bound.size + size
    and every usage in @bound[before.bound.size..] {
      usage.start == before.time and usage.kind == :bound
    }
}

spec fn Survey.has_left(self, before: Survey) -> Bool {
  opaque

  before.numbering.scopes.last() is some(left)
    and @numbering.scopes + [left] == before.numbering.scopes
    and @time == before.time
    and @error == before.error
    and identical(@free, before.free)
    and @numbering.count == before.numbering.count
    and @keeps(before, left.first + left.count)
    and @bound.size == before.bound.size
    and every number, usage in @bound {
      usage.end
        == if left.first <= number < left.first + left.count {
          @time
        } else {
          before.bound[number].end
        }
    }
}

proof fn surveys_a_pair(
  start: Survey,
  middle: Survey,
  end: Survey,
  a: Sample,
  b: Sample,
  c: Sample,
  d: Sample,
) {
  about middle.has_surveyed(start, a, c), end.has_surveyed(middle, b, d)

  require middle.has_surveyed(start, a, c), end.has_surveyed(middle, b, d)

  claim end.has_surveyed(start, :pair(a, b), :pair(c, d))
}

proof fn surveys_a_binder(
  start: Survey,
  entered: Survey,
  leaving: Survey,
  end: Survey,
  size: Size,
  body: Sample,
  new_body: Sample,
  was: Sample,
  now: Sample,
) {
  about entered.has_entered(start, size),
    leaving.has_surveyed(entered, body, new_body),
    end.has_left(leaving),
    end.has_surveyed(start, was, now)

  require entered.has_entered(start, size),
    leaving.has_surveyed(entered, body, new_body),
    end.has_left(leaving)
  require was is :binder(pattern, inside) and pattern.hints.size == size and inside == body
  require now is :binder(pattern, inside) and pattern.hints.size == size and inside == new_body

  claim end.has_surveyed(start, was, now)
}

spec fn total_duration<T: Syntax>(trees: [T]) -> Int { trees.sum(tree => tree.sample().duration()) }
spec fn total_bound<T: Syntax>(trees: [T]) -> Int { trees.sum(tree => tree.sample().bound_count()) }

spec fn Survey.has_surveyed_all<T: Syntax>(self, terms: [T], trees: [T]) -> Bool {
  @is_sound()
    and terms.size == trees.size
    and are_samples(trees)
    and @numbering.scopes.size == 0
    and @time == 1 + total_duration(trees)
    and @bound.size == total_bound(trees)
    and (@error is none) == (every term in terms { term.sample().is_scoped([]) })
    and every at, tree in trees {
      terms[at].sample().is_like(tree.sample())
        and if @error is none {
          @has_noted(tree.sample(), 1 + total_duration(trees[..at]), total_bound(trees[..at]), [])
        }
    }
}

// No variable is spelled like a bound one in whose scope it's mentioned, unless it's declared
// later. A wildcard can't capture, so it only has to be unused.
spec fn Choice.avoids_clashes(self, survey: Survey, wildcard: Text?) -> Bool {
  @bound.size == survey.bound.size and every later, usage in survey.bound {
    if @bound[later] == wildcard {
      not spellings.is_used(usage)
    } else {
      (every earlier in 0..later {
        @bound[earlier] != @bound[later] or not spellings.clashes(survey.bound[earlier], usage)
      })
        and every name, times in survey.free {
          @free.get(name) != @bound[later]
            or every time in times { not (usage.start <= time < usage.end) }
        }
    }
  }
}

// Whether the second walk has written each variable's spelling, by its name or its number.
spec fn Choice.has_spelled(self, term: Sample, tree: Sample, count: Int, firsts: [Int]) -> Bool {
  match (term, tree) {
    (:variable(variable, extra), :variable(:free(shown), its_extra)) => extra == its_extra
      and shown.serial == 0
      and match variable {
        :free(name) => @free.get(name) == shown.spelling
        :bound(position) => @bound.get(number_of(position, firsts)) == shown.spelling
      }
    (:leaf(label), :leaf(its_label)) => label == its_label
    (:pair(a, b), :pair(c, d)) =>
      @has_spelled(a, c, count, firsts) and @has_spelled(b, d, count + a.bound_count(), firsts)
    (:binder(pattern, body), :binder(its_pattern, its_body)) => pattern.hints.size
        == its_pattern.hints.size
      and @spells(its_pattern, count)
      and @has_spelled(body, its_body, count + pattern.hints.size, firsts + [count])
    else => false
  }
}

spec fn Choice.spells(self, pattern: Pattern, first: Int) -> Bool {
  first >= 0 and every index, hint in pattern.hints { @bound.get(first + index) == hint }
}

spec fn Choice.has_spelled_all<T: Syntax>(self, terms: [T], trees: [T]) -> Bool {
  terms.size == trees.size and every at, term in terms {
    @has_spelled(term.sample(), trees[at].sample(), total_bound(terms[..at]), [])
  }
}

// Whether these are the printed patterns around a part that takes the time `start..end`. Their
// numbers rise inward and are below `count`, and the survey has them in scope for all of that time.
spec fn Choice.surrounds(
  self,
  survey: Survey,
  scopes: [Pattern],
  firsts: [Int],
  start: Int,
  end: Int,
  count: Int,
) -> Bool {
  scopes.size == firsts.size and every level, pattern in scopes {
    @spells(pattern, firsts[level])
      and firsts[level] + pattern.hints.size <= count
      and (every inner in level + 1..scopes.size {
        firsts[level] + pattern.hints.size <= firsts[inner]
      })
      and every index in 0..pattern.hints.size {
        survey.bound.get(firsts[level] + index) is some(usage)
          and usage.start < start
          and end <= usage.end
      }
  }
}

// The main step. A variable could only be misread if a later one of its spelling were in scope
// where it's mentioned, and the survey would have shown that as a clash.
proof fn is_printed(
  term: Sample,
  surveyed: Sample,
  tree: Sample,
  survey: Survey,
  chosen: Choice,
  time: Int,
  count: Int,
  firsts: [Int],
  scopes: [Pattern],
  sizes: [Int],
  wildcard: Text?,
) {
  require chosen.avoids_clashes(survey, wildcard), term.is_like(surveyed), count >= 0
  require sizes.size == scopes.size
    and every level, pattern in scopes { sizes[level] == pattern.hints.size }
  require term.is_scoped(sizes)
  require survey.has_noted(surveyed, time, count, firsts),
    chosen.has_spelled(surveyed, tree, count, firsts)
  require chosen.surrounds(survey, scopes, firsts, time, time + surveyed.duration(), count)

  claim term.is_printed_as(tree, scopes, chosen.free, wildcard)

  if (term, surveyed, tree) is (:pair(a, b), :pair(c, d), :pair(e, f)) {
    is_printed(a, c, e, survey, chosen, time, count, firsts, scopes, sizes, wildcard)
    is_printed(
      b,
      d,
      f,
      survey,
      chosen,
      time + c.duration(),
      count + c.bound_count(),
      firsts,
      scopes,
      sizes,
      wildcard,
    )
  }

  if (term, surveyed, tree) is (:binder(_, a), :binder(_, b), :binder(pattern, c)) {
    size = pattern.hints.size
    is_printed(
      a,
      b,
      c,
      survey,
      chosen,
      time + 1,
      count + size,
      firsts + [count],
      scopes + [pattern],
      sizes + [size],
      wildcard,
    )
  }
}

proof fn all_are_printed<T: Syntax>(
  terms: [T],
  surveyed: [T],
  trees: [T],
  survey: Survey,
  chosen: Choice,
  wildcard: Text?,
) {
  require survey.has_surveyed_all(terms, surveyed), survey.error is none
  require chosen.avoids_clashes(survey, wildcard), chosen.has_spelled_all(surveyed, trees)

  claim every at, term in terms {
    term.sample().is_printed_as(trees[at].sample(), [], chosen.free, wildcard)
  } by {
    is_printed(
      terms[at].sample(),
      surveyed[at].sample(),
      trees[at].sample(),
      survey,
      chosen,
      1 + total_duration(surveyed[..at]),
      total_bound(surveyed[..at]),
      [],
      [],
      [],
      wildcard,
    )
  }
}

// Every hint in a printed tree is a chosen spelling, so it avoids whatever those do.
proof fn avoids(
  term: Sample,
  tree: Sample,
  chosen: Choice,
  count: Int,
  firsts: [Int],
  words: Set<Text>,
  wildcard: Text?,
) {
  require chosen.has_spelled(term, tree, count, firsts)
  require every spelling in chosen.bound { spelling == wildcard or not words.has(spelling) }

  claim tree.hints_avoid(words, wildcard)
}

proof fn all_avoid<T: Syntax>(
  terms: [T],
  trees: [T],
  chosen: Choice,
  words: Set<Text>,
  wildcard: Text?,
) {
  require chosen.has_spelled_all(terms, trees)
  require every spelling in chosen.bound { spelling == wildcard or not words.has(spelling) }

  claim every at, tree in trees { tree.sample().hints_avoid(words, wildcard) } by {
    avoids(
      terms[at].sample(),
      trees[at].sample(),
      chosen,
      total_bound(terms[..at]),
      [],
      words,
      wildcard,
    )
  }
}

proof fn reads_back(
  term: Sample,
  tree: Sample,
  reread: Sample,
  scopes: [Pattern],
  spelled: Map<Name, Text>,
  wildcard: Text?,
) {
  require term.has_no_fresh_names(), spells_apart(spelled)
  require term.is_printed_as(tree, scopes, spelled, wildcard),
    tree.binds_to(reread, scopes, wildcard)

  claim reread.is_like(term)

  if (term, tree, reread) is (:pair(a, b), :pair(c, d), :pair(e, f)) {
    reads_back(a, c, e, scopes, spelled, wildcard)
    reads_back(b, d, f, scopes, spelled, wildcard)
  }

  if (term, tree, reread) is (:binder(_, a), :binder(pattern, b), :binder(_, c)) {
    reads_back(a, b, c, scopes + [pattern], spelled, wildcard)
  }
}
