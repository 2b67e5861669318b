// Rewriting a term by rules, from the leaves up.

part of binders

pub data Rewritten<T> {
  term: T,
  steps: Size,
  // Whether no rule matches anywhere in the term. Otherwise the limit stopped it.
  is_finished: Bool,
}

// Rewrites the term until no rule matches, or for `limit` steps. Each step replaces the first part
// that any rule matches, taking a node's children in order and before the node itself. The earliest
// rule that matches there wins.
pub fn Syntax.rewrite(take self, rules: [Rule<Self>], limit: Int) -> Rewritten<Self> {
  require limit >= 0

  var term = unpack(self), rewriter = Rewriter { rules, limit }
  rewriter.rewrite(edit term)
  Rewritten { term: term.pack(), steps: rewriter.steps, is_finished: not rewriter.is_stopped }
}

type Rewriter<T: Syntax> {
  rules: [Rule<T>],
  limit: Int,
  steps: Size = 0,
  // Whether it has found a step that the limit doesn't allow.
  is_stopped: Bool = false,
}

// Whether a part matches doesn't depend on what's around it. So after a step, nothing that comes
// before the new part can match, and the search carries on from inside that.
// allow(may-not-terminate): each call is on a part of the last, and the limit bounds the steps.
fn Rewriter.rewrite(edit self, edit term: Unpacked<T>, is_wrapped: Bool = false) {
  loop {
    is_wrapper = term.head is :node(shell) and shell.wrapper is not none
    term.parts.edit_value(parts => {
      for edit inner in parts {
        if not @is_stopped { @rewrite(edit inner, is_wrapper) }
      }
    })

    // A variable and its wrappers are one part, so only the outermost of them tries the rules.
    if is_wrapper and term.parts.value[0].head is :variable(variable, _) {
      term = Unpacked.new(:variable(variable, term.pack()))
    }

    if is_wrapped and term.head is :variable(_, _) { return }
    if @is_stopped or term.head is :binder(_) or not @step(edit term) { return }
  }
}

// Replaces the whole term by the earliest rule that matches it, and says whether it did.
fn Rewriter.step(edit self, edit term: Unpacked<T>) -> Bool {
  for rule in @rules {
    found = rule.left.match_part(term) else continue
    if @steps == @limit {
      @is_stopped = true
      return false
    }

    term = rule.replacement(found)
    @steps += 1
    return true
  }

  false
}

fn Rule.replacement(self, found: Match<T>) -> Unpacked<T> {
  var values = Map<Text, Unpacked<T>>()
  for spelling, given in @given { values[spelling] = given.filled(found, Map()) }
  @right.filled(found, values)
}

fn Template.filled(self, found: Match<T>, values: Map<Text, Unpacked<T>>) -> Unpacked<T> {
  match self {
    :hole(hole, place) => found.holes[hole].moved_to(place.value, values)
    :fixed(head, templates) => {
      var parts = List<Unpacked<T>>()
      for inner in templates { parts.push(inner.filled(found, values)) }
      Unpacked { head: found.with_matched_hints(head), parts: Frozen.of(parts) }
    }
  }
}

fn Match.with_matched_hints(self, head: Frozen<Head<T>>) -> Frozen<Head<T>> {
  :binder(pattern) = head else return head
  Frozen.of(:binder(Pattern { hints: pattern.hints.map(hint => @hints.get(hint) else hint) }))
}
