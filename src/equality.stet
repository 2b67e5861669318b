// Equality that ignores the names of bound variables.

part of binders

// Whether the terms differ only in their hints, and in whatever your `same_node` ignores. Free
// variables have to be the same names.
pub fn Syntax.is_alpha_equal(self, other: Self) -> Bool {
  claim if @is_sample() { result == @sample().is_like(other.sample()) }

  // A traversal can't walk two trees side by side, so this takes a copy of each apart.
  var left = Dismantler<Self> { pending: [self] }, right = Dismantler<Self> { pending: [other] }
  while left.next_blank() is some(a) and right.next_blank() is some(b) {
    invariant if @is_sample() {
      left.pending.size == right.pending.size
        and @sample().is_like(other.sample()) == are_alike(left.pending, right.pending)
    }

    if a.as_variable() != b.as_variable() or left.shape != right.shape or not a.same_node(b) {
      return false
    }
  }

  // Nodes of equal shape have equally many children, so both sides ran out together.
  true
}

spec fn are_alike<T: Syntax>(left: [T], right: [T]) -> Bool {
  left.size == right.size
    and every at in 0..left.size { left[at].sample().is_like(right[at].sample()) }
}
