# binders

Locally nameless variable binding for a syntax tree of your own design. A bound variable is stored
as a position and a free one as a name, and the original spellings are kept as hints for printing.
You get substitution that never captures, equality that ignores bound names, binders of whole
patterns, free-variable queries and readable renaming.

Add it with `stet add DIR local/binders`, where DIR is this folder.

## An example

Put a `Variable` in your variable nodes and a `Pattern` in your binders, and write five functions.
All of them are required.

```stet
import local/binders { Name, Pattern, Supply, Syntax, Variable, Visitor }

type Term = variable(Variable) | apply(Term, Term) | lambda(Pattern, Term)

Term is Syntax {
  fn as_variable(self) -> Variable? { if self is :variable(v) { v } else { none } }
  fn from_variable(take variable: Variable) -> Term { :variable(variable) }

  // Change the variable in place, so that its node keeps anything else that it holds.
  fn set_variable(edit self, take variable: Variable) {
    if edit self is :variable(current) { current = variable }
  }

  // The package puts placeholders for the children and hints, so this only compares what's left.
  fn same_node(self, other: Term) -> Bool { self == other }

  fn map_children(edit self, edit visitor: any Visitor<Term>) {
    match edit self {
      :variable(_) => {}
      :apply(function, argument) => {
        visitor.child(edit function)
        visitor.child(edit argument)
      }
      :lambda(pattern, body) => visitor.under(edit pattern, edit body)
    }
  }
}

fn variable(name: Name) -> Term { :variable(:free(name)) }
fn lambda(names: [Name], take body: Term) -> Term { :lambda(Pattern.of(names), body.close(names)) }

fn print(term: Term) -> Text {
  match term {
    :variable(v) => "{v}"
    :apply(function, argument) => "({print(function)} {print(argument)})"
    :lambda(pattern, body) => "fn {pattern.hints.join(" ")} => {print(body)}"
  }
}

fn main() {
  (x, y, z) = (Name("x"), Name("y"), Name("z"))

  // Put y for x in `fn y => (x y)`. The binder doesn't capture it.
  term = lambda([y], :apply(variable(x), variable(y))).substitute(x, variable(y))
  Console.print(print(term.readable().tree))  // fn y1 => (y y1)
  Console.print("{term.is_alpha_equal(lambda([z], :apply(variable(y), variable(z))))}")  // true

  // To work under a binder, open it with fresh names, and close the result over them.
  var supply = Supply.new()
  :lambda(pattern, body) = term else return
  names = supply.fresh_names(pattern)
  opened = body.open(names)
  Console.print("{opened.free_names().keys()}")  // [y, y#1]
  Console.print("{lambda(names, opened) == term}")  // true
}
```

demo/ is a larger one: an inliner for a language with `let` and functions of several parameters.

## The calls

Import `Syntax` by name wherever you call these.

| Call | What it does |
|-|-|
| `body.open(names)` | Turns a binder's variables into names. It fails if a name is repeated, already free in the body, or missing. |
| `term.close(names)` | Turns names into the variables of a binder whose pattern is `Pattern.of(names)`. |
| `body.instantiate(values)` | Puts terms in place of a binder's variables. It fails if one that's used has no value. |
| `term.substitute(name, value)`, `term.substitute_all(map)` | Puts terms in place of free names, all at once. |
| `term.free_names()`, `term.has_free(name)` | Finds the free variables. |
| `term.is_locally_closed()` | Says whether every position has its binder. Check this of a term that's read from outside. |
| `a.is_alpha_equal(b)` | Compares terms, ignoring bound names. Your tree's own `==` compares the hints too. |
| `term.readable(reserved, respell)` | Returns a `tree` to print, with every variable spelled out. Pass your keywords and constants as `reserved`. Both arguments are optional. |
| `binders.readable_together(terms, reserved, respell)` | The same for several terms, such as a goal and its hypotheses. |
| `tree.bind_names()` | Turns a tree whose variables are all names, from a parser or from `readable`, into a term. |
| `term.check_tree()` | For your tests. Tries your five functions on each node of a term, and fails with the `Mistake` that it meets. |
| `supply.fresh(hint)`, `supply.fresh_names(pattern)` | Makes names that differ from every written name, and from each other. |
| `supply.avoid(term.free_names())` | Keeps a supply clear of a term that was saved earlier, or made with another supply. |

Print only what `readable` returns, since a term's hints may clash. And don't compute with that tree
until `bind_names` has turned it back. Even then a fresh free name comes back as a written one, `x`
for `x#1`, so keep the original term if you still have to close it.

## Choosing new spellings

A variable that has to give up its hint is numbered, so `x` becomes `x1`, but `-` becomes `-1`. If
that isn't a name in your language, pass a function from a hint and a number to a spelling.

```stet
fn primes(hint: Str, number: Int) -> Text { hint + "'".repeat(number) }

test "a variable that gives way gets a prime" {
  (minus, g) = (Name("-"), Name("g"))
  term = lambda([minus], :apply(variable(minus), variable(g))).substitute(g, variable(minus))
  expect print(term.readable(respell: primes).tree) == "fn -' => (-' -)"
}
```

The numbers count from 1. The variable takes the first offer that isn't reserved, and that no
variable in the terms has as a hint or has been given. If your function offers one spelling twice
for a hint before a usable one, the call fails with `:repeated_offer(hint)`.

It has to be a named function, and not a closure. To give it more, pass a call with `_` for the hint
and the number, as in `respell: with_mark(_, _, "*")`.

## Describing your binders

A `Pattern` lists a binder's variables, and a `Position` picks one by its index. If your patterns
have structure, as in `(x, [y, _])`, keep that beside the `Pattern`, with an index for each
variable.

A child lies under each binder that its node has entered and not yet left.

| Binder | In `map_children` |
|-|-|
| A function or a quantifier | `under(pattern, body)` |
| `let` | `child(value)`, and then `under(pattern, body)` |
| The arms of a match | `under(pattern, body)` for each arm |
| A recursive `let`, or a query's columns | `enter(pattern)`, `child` for everything in scope, and `leave()`. Open and close each child with the same names. |
| A telescope, as in `(A: Type) (x: A)` | `child(type)` and `enter(pattern)` for each, and then `child(body)` and a `leave()` for each |

Hand over each pattern once. `under(pattern, value)` and then `under(pattern, body)` would describe
two binders that share their spellings, so `readable` panics at that.

The children needn't be direct fields, so `map_children` can reach them through your other types,
lists and `Frozen` values. Variables and patterns can be saved with your tree, as JSON or bytes.

If your children are in a `Map`, as a record's fields may be, then equality takes them in the order
that you hand them over. So loop over the sorted keys, if `{a: 1, b: 2}` should equal
`{b: 2, a: 1}`.

A variable has no children, so write `(x : A)` as a node whose children are `x` and `A`. If a
variable's node holds more, such as a type or a source line, have `set_variable` leave that alone, as
in `if edit self is :variable(current, _) { current = variable }`. Every call then keeps it.

## Cost

Each call takes time in proportion to the terms that it reads and writes. On a million nodes that's
about 0.1 s, or 0.3 s for equality and renaming, and 0.8 s for `check_tree`. Queries and equality
work on a copy, so they take that long even when the answer is near the root.

Opening and closing each walk the body, so descending through nested binders is quadratic: 2,000 of
them take about 0.25 s. You can avoid that by not opening, since `instantiate` and `substitute` also
work on terms whose positions point to binders outside them.

They also read all of their names each time. So opening and closing each of a recursive `let`'s
10,000 definitions takes about 10 s. Put the definitions in one node, and open that once.

A `Frozen` child is walked and copied once for each place that it appears, so results don't share it.

The walks recurse. 100,000 nested binders are tested, and a term that's too deep for the stack, such
as a million of them, panics.

## What's proved

These are about the calls that return. It isn't proved that a call never panics, or that it ends.

**Of whole terms,** at any depth and with patterns of any size. The proofs run the package's real
code on a tree of its own (src/sample.stet), whose nodes are variables that hold something more,
leaves, pairs, and binders of one child. They don't cover your tree's five functions.

- Substituting and instantiating put each value in just where its variable was. Every other
  variable, in the term or in a value, still refers to what it did, even a position that points out
  of the term. Instantiating fails exactly when a variable that's used has no value.
- Two terms compare equal exactly when they're the same apart from the spellings of their hints.
- Opening and then closing gives the body back, and so does closing over distinct names and then
  opening. Opening fails in just the three cases above. It accepts a supply's names for the pattern,
  if the supply has avoided the body's free names and the pattern has each variable that's used.
- In a readable term, each bound variable's spelling leads to its own binder, and no free name's
  leads to any. No two free names are spelled alike, and a written one keeps its spelling. That
  holds for terms that are shown together too, and whatever your respelling function returns. It
  fails if a term isn't locally closed. Otherwise it can only fail with `:repeated_offer`, and only
  if you gave it a function.
- In a readable term, only a written free name is ever spelled as one of your reserved words.
- `bind_names` binds each written name to the nearest binder of its spelling, and changes nothing
  else. So a readable term that had no fresh free names reads back the same, apart from its hints.
- `free_names` and `has_free` find exactly the free names, and `is_locally_closed` is true exactly
  when every position has its binder and a place in its pattern.
- A variable that's renamed or renumbered keeps whatever else its node holds.
- `check_tree` reports no mistake in any term of this tree.

**With any tree:**

- A supply never returns a written name, one that it has returned before, or one that it was told to
  avoid.
- For any one variable of a body, at any depth, opening and then closing gives it back, and so does
  closing and then opening.
- When a position is moved under more binders, none of them captures it, and it still refers to the
  same variable.
- Given where each variable is in scope and where it's mentioned, renaming never spells two alike if
  one is mentioned in the other's scope. A variable loses its hint only to such a clash, or because
  the hint is reserved. Only a written free name is spelled as a reserved word.

## What's only tested

The tests compare the operations with slow, textbook versions (tests/model.tests). Their random
terms are full of shadowing, and have up to 100 nested binders and 80 variables in a pattern. They
alone cover:

- Nodes of other shapes, with many children, several binders, or several children under one binder.
- That renaming a whole term keeps every hint that it can. The proof above stops short of showing
  that the walk reports the right hints, and no clash that isn't there.
- Who gives way in a clash, what a new spelling looks like, the order of `free_names`, and which
  error a failure gives.
- That a variable takes your function's first usable offer, and that only a repeat fails the call.
- That `check_tree` finds and names each mistake, and that it accepts other trees that are right.
- Saving variables and patterns, and children that are `Frozen` or in a `Map`.

## Checking your tree

A slip in your five functions can give wrong answers in silence. So have a test call `check_tree` on
a term that has each kind of node. It takes time in proportion to the term, and at any of these it
fails with a `Mistake` that says which in plain words:

| Mistake | Other calls that panic at it |
|-|-|
| A child is handed over twice, or a change to it is dropped | None |
| A pattern is handed over twice, or a change to its hints is dropped | `readable` and `readable_together`, which are the calls that change hints |
| What a node hands over changes between calls, as when it reorders its children, or hands over a child and also a part of it | None |
| `as_variable` doesn't return what `from_variable` or `set_variable` was given | None |
| A variable reports a child or a binder | All |
| A node doesn't leave just the binders that it enters | All but `is_alpha_equal` |

**It can't see a child that's never handed over,** or a pattern. To find one, put a different name
in each child and expect to get them all back, and use each binder's variable.

```stet
test "my tree's functions are right, and leave nothing out" {
  (a, b, x) = (Name("a"), Name("b"), Name("x"))
  term = Term.apply(variable(a), lambda([x], :apply(variable(x), variable(b))))
  expect term.check_tree() succeeds
  expect term.free_names() == Set.of([a, b])
  expect term.is_locally_closed()
}
```

Nor does anything find these:

- `map_children` puts a child under the wrong binders.
- It mishandles a pattern that has no variables, so give the check patterns that have some.
- It keeps a child's change only if the new child is a variable, which is all that the check tries.
- `same_node` ignores a difference that matters, such as which placeholder a `Map` has for a key.
- `set_variable` drops something else that the node holds.

A node that hands over itself, in place of its child, runs out of stack, even in `check_tree`.
