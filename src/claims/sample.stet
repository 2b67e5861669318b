// The tree that the claims about whole terms are proved for. They're about the same generic code
// that a user's tree runs, but say nothing unless it's given this one, so users owe no proofs.

part of binders

// A chain of pairs stands for a node's children, and each Int for whatever else a node holds, such
// as its operator or its source location. Nothing here stands for brackets that count as a
// variable, or for a tree that keeps rules of its own, so those are only tested.
type Sample = variable(Variable, Int) | leaf(Int) | pair(Sample, Sample) | binder(Pattern, Sample)

Sample is Syntax {
  fn as_variable(self) -> Variable? {
    if self is :variable(variable, _) { variable } else { none }
  }

  fn from_variable(take variable: Variable) -> Sample { :variable(variable, 0) }

  fn set_variable(edit self, take variable: Variable) {
    if edit self is :variable(current, _) { current = variable }
  }

  fn map_children(edit self, edit visitor: any Visitor<Sample>) {
    match edit self {
      :variable(_, _) | :leaf(_) => {}
      :pair(left, right) => {
        visitor.child(edit left)
        visitor.child(edit right)
      }
      :binder(pattern, body) => visitor.under(edit pattern, edit body)
    }
  }

  // This leaves variables and the sizes of patterns to the package, as a user's may. It would still
  // see a hint or a child that wasn't replaced.
  fn same_node(self, other: Sample) -> Bool {
    match (self, other) {
      (:variable(_, extra), :variable(_, its_extra)) => extra == its_extra
      (:binder(a, _), :binder(b, _)) if a.hints.size != b.hints.size => true
      else => self == other
    }
  }

  spec fn as_sample(self) -> Sample? { self }
}

spec fn Syntax.is_sample(self) -> Bool { @as_sample() is not none }
spec fn Syntax.sample(self) -> Sample { @as_sample() else :leaf(0) }

// Without this, the claims that depend on those two could be about nothing.
claim every term: Sample { term.is_sample() and term.sample() == term }

spec fn are_samples<T: Syntax>(terms: [T]) -> Bool {
  every term in terms { term.is_sample() }
}
