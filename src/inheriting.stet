// The hints that a step's new binders inherit, from the variables that matched.

part of binders

fn Match.with_matched_hints(self, head: Frozen<Head<T>>) -> Frozen<Head<T>> {
  :binder(pattern) = head else return head
  Frozen.of(:binder(Pattern { hints: pattern.hints.map(hint => @hints.get(hint) else hint) }))
}

// Two of a new node's variables may inherit one hint. If the node can't hold it twice, as when its
// hints are a Map's keys, this gives the later variable another.
fn Shell.fit_hints(self, edit parts: List<Unpacked<T>>) {
  count = @shape.sum(report => if report is :enter(size) { size } else { 0 })
  if count < 2 { return }

  var inherited = List<Pattern>()
  gather_patterns(parts, edit inherited)
  taken = Set.of(inherited.flat_map(pattern => pattern.hints))
  if taken.size == count or @can_hold(inherited) { return }

  var fitted = without_repeats(inherited, taken, :pattern)
  if not @can_hold(fitted) { fitted = without_repeats(inherited, taken, :node) }
  fitted.reverse()
  put_patterns(edit parts, edit fitted)
}

// Tries the patterns on a copy of the node, and looks to see that they stayed.
fn Shell.can_hold(self, patterns: [Pattern]) -> Bool {
  var node = copy @blank
  var packer = Packer { children: placeholder_children<T>(@shape), patterns: patterns.reversed() }
  packer.fill(edit node)

  var dismantler = Dismantler<T> {}
  dismantler.make_blank(edit node)
  dismantler.patterns() == patterns
}

// Where a hint mustn't be repeated.
type Extent = pattern | node

// Replaces each repeat with a hint that's made up, and isn't `taken`.
// allow(may-not-terminate): only so many hints are taken.
fn without_repeats(patterns: [Pattern], taken: Set<Text>, within: Extent) -> List<Pattern> {
  var fitted = copy patterns, seen = Set<Text>(), number: Size = 0
  for edit pattern in fitted {
    if within is :pattern { seen = Set() }
    for edit hint in pattern.hints {
      if seen.add(hint) { continue }
      while taken.has(made_up_spelling(number)) { number += 1 }
      hint = made_up_spelling(number)
      number += 1
    }
  }

  fitted
}

// Finds the patterns of a node's own binders, in the order that it enters them.
fn gather_patterns<T: Syntax>(parts: [Unpacked<T>], edit patterns: List<Pattern>) {
  for inner in parts {
    :binder(pattern) = inner.head else continue
    patterns.push(pattern)
    gather_patterns(inner.parts.value, edit patterns)
  }
}

// Puts others in their place. The next is the last in its list.
// allow(may-not-terminate): each call is on the parts of one of these binders.
fn put_patterns<T: Syntax>(edit parts: List<Unpacked<T>>, edit patterns: List<Pattern>) {
  for edit inner in parts {
    if inner.head is not :binder(_) { continue }
    pattern = patterns.pop() else panic("each binder has its pattern")
    var in_scope = copy inner.parts.value
    put_patterns(edit in_scope, edit patterns)
    inner = Unpacked.new(:binder(pattern), in_scope)
  }
}
