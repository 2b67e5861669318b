// Rewriting a term by rules, from the leaves up.

part of binders

pub data Rewritten<T> {
  term: T,
  steps: Size,
  // Whether no rule matches anywhere in what the steps built. Otherwise the limit stopped it. If
  // your `map_children` then changes that, as by cancelling a double negation, a rule may still
  // match `term`.
  is_finished: Bool,
}

// Rewrites the term until no rule matches, or for `limit` steps. Each step replaces the first part
// that any rule matches, taking a node's children in order and before the node itself. The earliest
// rule that matches there wins.
pub fn Syntax.rewrite(take self, rules: [Rule<Self>], limit: Int) -> Rewritten<Self> {
  require limit >= 0

  claim result.steps <= limit
  claim result.is_finished or result.steps == limit

  var rewriter = Rewriter { rules, limit }
  term = rewriter.rewrite(unpack(self)).pack()
  Rewritten { term, steps: rewriter.steps, is_finished: not rewriter.is_stopped }
}

type Rewriter<T: Syntax> {
  rules: [Rule<T>],
  limit: Int,
  steps: Size = 0,
  // Whether it has found a step that the limit doesn't allow.
  is_stopped: Bool = false,
}

// Whether a part matches doesn't depend on what's around it. So after a step, nothing that comes
// before the new part can match, and the search carries on from inside that.
// allow(may-not-terminate): each part is visited once, and the limit bounds the new ones.
fn Rewriter.rewrite(edit self, take whole: Unpacked<T>) -> Unpacked<T> {
  var around = List<Visit<T>>(), visit = Visit { term: whole }
  loop {
    if visit.next() is some(inner) {
      if inner.term.is_settled or @is_stopped {
        visit.done.push(inner.term)
      } else {
        around.push(replace(edit visit, inner))
      }

      continue
    }

    depth = visit.depth
    var term = visit.rebuilt()
    if not @is_stopped { @step(edit term) }
    absorb_wrappers(edit term, edit around)
    if term.is_settled or @is_stopped {
      visit = around.pop() else return term
      visit.done.push(term)
    } else {
      visit = Visit { term, depth }
    }
  }
}

// If a step has left a variable in a wrapper, such as a pair of brackets, the two are now one
// variable. It's a new part, on which the rules are still to be tried.
fn absorb_wrappers<T: Syntax>(edit term: Unpacked<T>, edit around: List<Visit<T>>) {
  while term.head is :variable(variable, _)
      and around.last() is some(parent)
      and parent.term.head.is_wrapper() {
    wrapped = Unpacked { head: parent.term.head, parts: Frozen.of([term].list()) }
    term = Unpacked.new(:variable(variable, wrapped.pack()))
    _ = around.pop()
  }
}

// Takes a term whose parts are settled. It replaces it by the earliest rule that matches, or else
// marks it as settled too.
fn Rewriter.step(edit self, edit term: Unpacked<T>) {
  if term.head is not :binder(_) {
    for rule in @rules {
      found = rule.left.match_part(term) else continue
      if @steps == @limit {
        @is_stopped = true
      } else {
        term = rule.replacement(found)
        @steps += 1
      }

      return
    }
  }

  term.is_settled = true
}

fn Rule.replacement(self, found: Match<T>) -> Unpacked<T> {
  var values = Map<Text, Unpacked<T>>()
  for spelling, given in @given { values[spelling] = given.filled(found, Map()) }
  @right.filled(found, values)
}

fn Template.filled(self, found: Match<T>, values: Map<Text, Unpacked<T>>) -> Unpacked<T> {
  match self {
    :hole(hole, place) => found.holes[hole].moved_to(place.value, values)
    :fixed(head, templates) => {
      var parts = List<Unpacked<T>>()
      for inner in templates { parts.push(inner.filled(found, values)) }
      if head is :node(shell) { shell.fit_hints(edit parts) }
      Unpacked { head: found.with_matched_hints(head), parts: Frozen.of(parts) }
    }
  }
}
