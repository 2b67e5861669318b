# binders

This package looks after the variables in a syntax tree of your own design, such as that of a
compiler, a proof assistant or a query optimizer. It substitutes terms for variables, compares terms
that differ only in their bound names, finds free variables, rewrites by rules, and chooses names
for printing.

The mistake that it prevents is called *capture*. In `fn y => (x y)`, the `fn y` is a *binder*, its
`y` is a *bound* variable, and `x` is *free*. If you put some other `y` in place of `x` by changing
the text, you get `fn y => (y y)`. The binder has captured the new `y`, and the term now means
something else. The right answer is `fn y1 => (y y1)`.

The package avoids that by storing a bound variable as a *position*, which points at its binder.
Only free variables have names, so a binder has no name to capture. This way of storing terms is
called *locally nameless*. Each binder keeps its original spellings as *hints* for printing.

The main operations are proved right for a small tree of the package's own. Rewriting as a whole,
and trees of other shapes, are only tested. [What's proved](#whats-proved) has the details.

## Getting started

Run these commands in an empty folder, with the path of this package's folder in place of `DIR`.

```sh
stet new . tool empty
stet add DIR local/binders
```

Then replace src/main.stet with the program below. It converts a parsed tree, substitutes in it, and
prints the result. Your own tree needs what `Term` has here, which is a `Variable` in each variable
node, a `Pattern` in each binder, and all five functions of `Syntax`.

```stet
import local/binders { Name, Pattern, Syntax, Variable, Visitor }

type Term = variable(Variable) | apply(Term, Term) | lambda(Pattern, Term)

Term is Syntax {
  fn as_variable(self) -> Variable? { if self is :variable(v) { v } else { none } }
  fn from_variable(take variable: Variable) -> Term { :variable(variable) }

  // Change the variable in place, so that its node keeps anything else that it holds.
  fn set_variable(edit self, take variable: Variable) {
    if edit self is :variable(current) { current = variable }
  }

  // The package puts placeholders for the children and hints, so this only compares what's left.
  fn same_node(self, other: Term) -> Bool { self == other }

  fn map_children(edit self, edit visitor: any Visitor<Term>) {
    match edit self {
      :variable(_) => {}
      :apply(function, argument) => {
        visitor.child(edit function)
        visitor.child(edit argument)
      }
      :lambda(pattern, body) => visitor.under(edit pattern, edit body)
    }
  }
}

fn variable(name: Name) -> Term { :variable(:free(name)) }

fn print(term: Term) -> Text {
  match term {
    :variable(v) => "{v}"
    :apply(function, argument) => "({print(function)} {print(argument)})"
    :lambda(pattern, body) => "fn {pattern.hints.join(" ")} => {print(body)}"
  }
}

fn main() {
  (x, y) = (Name("x"), Name("y"))

  // This is `fn y => (x y)` as a parser builds it, with a name for every variable.
  parsed = Term.lambda(Pattern { hints: ["y"] }, :apply(variable(x), variable(y)))

  term = parsed.bind_names()
  substituted = term.substitute(x, variable(y))
  Console.print(print(substituted.readable().tree))
}
```

Now `stet run` prints this:

```text
fn y1 => (y y1)
```

The folder demo/ has a larger example, which is an inliner for a language with `let` and functions
of several parameters. Run it from this package's folder with `stet run demo/main.stet`.

The other examples on this page are tests. To try them, add them to the same file, add `Hole`,
`Rule` and `Supply` to its import, and run `stet test`.

## The calls

Import `Syntax` by name wherever you call these.

| Call | What it does |
|-|-|
| `body.open(names)` | Turns a binder's variables into names. It fails if a name is repeated, already free in the body, or missing. |
| `term.close(names)` | Turns names into the variables of a binder whose pattern is `Pattern.of(names)`. |
| `body.instantiate(values)` | Puts terms in place of a binder's variables. It fails if one that's used has no value. |
| `term.substitute(name, value)`, `term.substitute_all(map)` | Puts terms in place of free names, all at once. |
| `term.free_names()`, `term.has_free(name)` | Finds the free variables. |
| `term.is_locally_closed()` | Says whether every position has its binder. Check this of a term that's read from outside. |
| `a.is_alpha_equal(b)` | Compares terms, ignoring bound names. Your tree's own `==` compares the hints too. |
| `term.readable(reserved, respell, wildcard)` | Returns a `tree` to print, with every variable spelled out. Pass your keywords and constants as `reserved`. All three arguments are optional. |
| `binders.readable_together(terms, reserved, respell, wildcard)` | The same for several terms, such as a goal and its hypotheses. |
| `tree.bind_names(wildcard)` | Turns a tree whose variables are all names, from a parser or from `readable`, into a term. `wildcard` is optional. |
| `Rule.new(left, right, holes, given)` | Makes a rule from your own terms, or fails with a `RuleError` that names the culprit. `given` is optional. |
| `term.rewrite(rules, limit)` | Returns the rewritten `term`, the number of `steps`, and `is_finished`, which means that no rule matches anywhere in what the steps built. |
| `term.match_rule(rule)` | Matches a rule against the whole term, and returns none, or a Map of what each hole took. |
| `term.check_tree()` | For your tests. Tries your five functions on each node of a term, and fails with the `Mistake` that it meets. |
| `supply.fresh(hint)`, `supply.fresh_names(pattern)` | Makes names that differ from every written name, and from each other. |
| `supply.avoid(term.free_names())` | Keeps a supply clear of a term that was saved earlier, or made with another supply. |

Print only what `readable` returns, since a term's hints may clash. And don't compute with that tree
until `bind_names` has turned it back. Even then a fresh free name comes back as a written one, `x`
for `x#1`, so keep the original term if you still have to close it.

Without `readable`, a fresh name prints with its number, as in `x#1`, and a position prints as
`^depth.index`. So `^0.0` is the first variable of the nearest binder, and `^1.2` is the third of
the next one out. This page writes them that way too.

## Opening, closing and substituting

To work under a binder, *open* its body with fresh names from a `Supply`, and then *close* the
result over those names. Closing is also how you build a binder by hand.

```stet
fn lambda(names: [Name], take body: Term) -> Term { :lambda(Pattern.of(names), body.close(names)) }

test "a binder is opened, and closed again" {
  (f, y, z) = (Name("f"), Name("y"), Name("z"))
  term = lambda([y], :apply(variable(f), variable(y))).substitute(f, variable(y))
  expect term.is_alpha_equal(lambda([z], :apply(variable(y), variable(z))))

  var supply = Supply.new()
  :lambda(pattern, body) = term else panic("not a function")
  names = supply.fresh_names(pattern)
  opened = body.open(names)
  expect "{opened.free_names().keys()}" == "[y, y#1]"
  expect lambda(names, opened) == term
}
```

**`open` takes a node's last binder first.** A telescope, such as
`(A: Type) (x: A) (h: P A x) -> Q A x h`, is one node with three binders. Opening its body with
`h#3`, then `x#2`, then `A#1` gives `Q A#1 x#2 h#3`. The opposite order doesn't fail, but gives
`Q h#3 x#2 A#1`.

**Two supplies can give one name, and `close` can't tell.** Suppose that you open `f(^0.0, g)` with
one supply's `x#1`, and put a second supply's fresh `x` for `g`. That's `x#1` too, so closing over
the first name gives `f(^0.0, ^0.0)`. Use one supply for all the terms that may meet, or have the
second `avoid` the opened term's free names first, which gives `f(^0.0, x#2)`.

**`close` knows no [wildcard](#wildcards).** Closing `f(_)` over `_` gives `f(^0.0)`. Under its
binder, and with `_` as the wildcard, that prints as `fn _1 => f(_1)`. So if your language has a
wildcard, convert what you parse with `bind_names`.

**`substitute` and `instantiate` replace a variable's brackets too,** if your `as_variable` counts a
pair of brackets `[…]` as the variable inside it. Brackets stay on a variable that's only renamed,
so `neg([v])` closed over `v` is `neg([^0.0])`, and that opened with `z` is `neg([z])`. But putting
`y + y` for `v` in the first gives `neg(y + y)`, and so does instantiating the second with it. Your
printer should add the brackets that it needs.

## Rewriting by rules

A rule has a left side, a right side, and some free names that you declare as holes. Its other free
names are constants. Your tree needs no new function.

```stet
test "a function that's called in place is inlined" {
  (a, b, x, y, v) = (Name("A"), Name("B"), Name("x"), Name("y"), Name("v"))

  // ((fn x => B[x]) A) becomes B[x], with A for x.
  beta = Rule.new(
    Term.apply(lambda([x], variable(b)), variable(a)),
    variable(b),
    [Hole("A"), Hole("B", ["x"])],
    given: Map<Text, Term>.of_pairs([("x", variable(a))]),
  )

  // ((fn v => fn y => (v y)) y)
  var term = Term.apply(lambda([v], lambda([y], :apply(variable(v), variable(y)))), variable(y))
  outcome = term.rewrite([beta], limit: 100)
  expect print(outcome.term.readable().tree) == "fn y1 => (y y1)"
  expect outcome.steps == 1 and outcome.is_finished

  // The same, by hand.
  took = term.match_rule(beta) else panic("no match")
  expect took[b].instantiate([took[a]]) == outcome.term
}
```

- A hole takes any subterm. Of the variables that the left side binds, it may use only those that it
  lists, so `fn x => (F x)` → `F` only matches where `F` doesn't use `x`. It may use any that are
  bound outside the matched part, and the term's positions may point out of it.
- Wherever a hole appears, a spelling that it lists means the rule's nearest bound variable with
  that hint. Where the right side has none, it means the term that's `given` for it, whose own holes
  have to list nothing.
- Matching ignores what equality ignores. A hole that appears twice has to take equal subterms, once
  its listed variables are lined up, and the first is the one that's kept.
- Each step replaces the first part that any rule matches, taking a node's children in order, and
  before the node itself. The earliest rule that matches there wins.
- What a hole carries over keeps its hints, and all that its nodes hold. A bound variable on the
  right takes the hint of the variable that matched its first namesake on the left, unless its node
  can't hold that hint twice.
- A rule's `_` inherits a hint like any other spelling. One step of `fn _ _ => A` → `g(fn _ _ => A)`
  turns `fn y _ => a` into a term whose two hints are both `y`. Even with `_` as the wildcard, that
  prints as `g(fn y y1 => a)`.
- A node that a rule builds holds what it held in the rule, such as a source line, which is written
  here as `@7`. So `twice(A)` → `let t = A@6 in mul(t@7, c@8)` turns `twice(a@1)` into
  `let t = a@1 in mul(t@7, c@8)`.
- Brackets that count as a variable are replaced along with a hole inside them. So
  `A + 0` → `neg([A])` turns the sum of `y + y` and `0` into `neg(y + y)`.
- For a hole that lists spellings, `match_rule` returns the body of one binder of those variables,
  in the listed order.

`match_rule` leaves the term as it was, but needs one that it may edit, such as a `var`, since that
lets it look at the top node without a copy. For any other, write `(copy term).match_rule(rule)`.

## Choosing new spellings

A variable that has to give up its hint is numbered, so `x` becomes `x1`, but `-` becomes `-1`. If
that isn't a name in your language, pass a function from a hint and a number to a spelling.

```stet
fn primes(hint: Str, number: Int) -> Text { hint + "'".repeat(number) }

test "a variable that gives way gets a prime" {
  (minus, g) = (Name("-"), Name("g"))
  term = lambda([minus], :apply(variable(minus), variable(g))).substitute(g, variable(minus))
  expect print(term.readable(respell: primes).tree) == "fn -' => (-' -)"
}
```

The numbers count from 1. The variable takes the first offer that isn't reserved or the
wildcard, and that no variable in the terms has as a hint or has been given. If your function offers
one spelling twice for a hint before a usable one, the call fails with `:repeated_offer(hint)`.

It has to be a named function, and not a closure. To give it more, pass a call with `_` for the hint
and the number, as in `respell: with_mark(_, _, "*")`.

## Wildcards

If your patterns have a wildcard, which takes a value and binds no name, give its spelling to
`bind_names`, and to `readable` or `readable_together`. A term doesn't remember it, so pass the same
one each time.

```stet
test "a wildcard stays a wildcard" {
  // fn _ _ => (f _), as a parser builds it.
  body = Term.apply(variable(Name("f")), variable(Name("_")))
  parsed = Term.lambda(Pattern { hints: ["_", "_"] }, body)

  term = parsed.bind_names(wildcard: "_")
  expect term.has_free(Name("_"))
  expect print(term.readable(wildcard: "_").tree) == "fn _ _ => (f _)"
}
```

- A wildcard binds nothing, so a name with its spelling stays free. It's never respelled, even if
  it's reserved, and it never costs another variable its hint.
- It has its place in its pattern, so `open` and `instantiate` take an item for it as usual.
- No other call knows of wildcards. So `close`, or a rule, can make a variable whose hint is `_` and
  that's used. That isn't a wildcard, and is respelled, as in `fn _1 => _1`.
- A fresh name with its spelling, such as `_#1` from opening `fn _ => …`, is respelled just as if
  that were reserved, so it prints as `_1`. A written `_` stays.

## Describing your binders

A `Pattern` lists a binder's variables, and a `Position` picks one by its index. If your patterns
have structure, as in `(x, [y, _])`, keep that beside the `Pattern`, with an index for each
variable.

A child lies under each binder that its node has entered and not yet left.

| Binder | In `map_children` |
|-|-|
| A function or a quantifier | `under(pattern, body)` |
| `let` | `child(value)`, and then `under(pattern, body)` |
| The arms of a match | `under(pattern, body)` for each arm |
| A recursive `let`, or a query's columns | `enter(pattern)`, `child` for everything in scope, and `leave()`. Open and close each child with the same names. |
| A telescope, as in `(A: Type) (x: A)` | `child(type)` and `enter(pattern)` for each, and then `child(body)` and a `leave()` for each |

Hand over each pattern once. `under(pattern, value)` and then `under(pattern, body)` would describe
two binders that share their spellings, so `readable` panics at that.

The children needn't be direct fields, so `map_children` can reach them through your other types,
lists and `Frozen` values. Variables and patterns can be saved with your tree, as JSON or bytes.

If your children are in a `Map`, as a record's fields may be, then equality takes them in the order
that you hand them over. So loop over the sorted keys, if `{a: 1, b: 2}` should equal
`{b: 2, a: 1}`.

A variable has no children, so write `(x : A)` as a node whose children are `x` and `A`. If a
variable's node holds more, such as a type or a source line, have `set_variable` leave that alone, as
in `if edit self is :variable(current, _) { current = variable }`. Every call then keeps it.

## What your tree has to accept

Your tree may keep rules of its own, such as types apart from expressions, a normal form, or names
that are a Map's keys. To compare and rebuild nodes, the package puts stand-ins in them for a while.
`map_children` has to keep these as they're given, and leave a term alone if its visitor does.

**Children.** A place that holds a child may be given:

- Any variable, as `from_variable` builds it, whatever kind of child the place is for.
- Its own child again, which may now hold stand-ins itself.
- In brackets that count as the variable inside them, and that hold more brackets, others from
  further in that `same_node` finds the same as those.
- What you ask for: a value that you substitute, or what a step of your rules builds.

**Hints.** A pattern keeps its size, and the order of your node's children and hints mustn't depend
on their spellings. A pattern may be given:

- Hints that the package makes up for its own work. Each is a lower-case ASCII letter and then any
  such letters or digits, such as `v12`, and no two in a node are alike.
- From `readable`, the new spellings that are described above.
- From a step, the hints that it inherits, and these may repeat. Your node needn't keep a repeat,
  but mustn't panic at one. The step tries them on a copy, and if they don't all stay, the later
  variable gets a made-up hint. So `fn x => fn x => x` may be merged into `fn x v0 => v0`.

**Positions.** Besides those of real variables, a node's children are given positions whose `depth`
is at most 2, and whose `index` is less than the number of calls that the node makes of `child`,
`enter` and `leave`, or else at most 1. So if you store an index in a `u8`, a list can have at most
256 items, even with no variable in it.

**If a step builds something that your traversal changes,** such as a double negation, that change
waits until `rewrite` puts the term back together, after its last step. Until then the rules see it
as it was built, and `steps` and `is_finished` are about that. So the term that you get is in your
normal form, but a rule may match it again. Rewrite until a call takes 0 steps, or add a rule that
makes the change. If your traversal panics at what a step builds, such as a type in an expression's
place, so does `rewrite`.

## Cost and limits

The figures here are from an optimized build, mostly with the demo's tree, and yours will differ.

Apart from rules and respelling functions, each call takes time in proportion to the terms that it
reads and writes. On a million nodes that's about 0.1 s, or 0.3 s for equality and renaming, and
0.8 s for `check_tree`. Queries and equality work on a copy, so they take that long even when the
answer is near the root.

Opening and closing each walk the body, so descending through nested binders is quadratic: 2,000 of
them take about 0.25 s. You can avoid that by not opening, since `instantiate` and `substitute` also
work on terms whose positions point to binders outside them.

They also read all of their names each time. So opening and closing each of a recursive `let`'s
10,000 definitions takes about 10 s. Put the definitions in one node, and open that once.

A `Frozen` child is walked and copied once for each place that it appears, so results don't share it.

**A term that's too deep for the stack panics,** since the walks recurse. How deep that is depends
on your tree. With the `Term` above, the stack ends by 130,000 nested binders in `Rule.new`, and by
390,000 in `substitute`. With the demo's tree, it ends by 170,000 and by 200,000. The tests use
100,000 nested binders in terms, but not in rules.

**Readable renaming** can be quadratic if you give it a respelling function.

- Each hint counts from 1, so a function that ignores its hint, and offers `t1`, `t2` and so on, has
  to get past all that the other hints took. With 5,000 different hints that clash, that takes about
  1.5 s and 0.9 GB.
- A new spelling is never reused, even in a separate scope. So if 20,000 separate functions each
  give up `x`, `primes` gives the last one 20,000 primes. Renaming and printing them takes about
  1 GB.

**Rewriting** takes the term apart once, tries the rules at each node, and puts it back together. On
a million nodes that's about 2 s and 400 MB, with 100,000 small steps. The search never starts again
from the top.

- A rule that fails at a part's top node costs nothing for the rest of that part. One that fails
  anywhere outside its holes costs no more than its own size.
- A hole's subterm is walked if the hole is under a binder, on either side or once a given term is
  put in, or appears twice on the left.
- So a step at each of many nested binders is quadratic. Inlining 2,000 nested `let`s takes about
  0.6 s, and 10,000 about 12 s.
- A rule that fails at each of them can be quadratic too. On 10,000 nested binders that each use
  their variable last, `fn x => A` → `A` takes about 4.5 s, and makes no step.
- A subterm that isn't walked is carried over at no cost, unless it's the term that's `given` for a
  spelling. Then its top node is searched again, in time that grows with its number of children.
  Inlining a call of 100,000 numbers through 5,000 `let`s takes about 45 s.
- A hole's list is searched for each variable that uses it, which only shows if it has thousands of
  spellings.
- Brackets that count as a variable each keep a copy of the node inside them, without its children.
  Where they lie directly inside one another, they also keep one of each different kind below. So
  1,000 around a node of 10,000 children take about 400 MB, and so do 4,000 in a row that
  `same_node` can all tell apart.
- The limit counts steps, and not size. A rule that repeats a hole can double the term at each step.
- So a hole that's repeated on the left can take exponential time, whatever the limit, even if the
  term and the answer are small. Let `V` be `z` with `let x = … in x + x` around it 26 times.
  Inlining and `minus(A, A)` → `0` finish `minus(V, V)` in 53 steps, which take about 11 s. Each
  further `let` doubles that.

**`match_rule`** pays for the width of the term's top node, even if the rule fails there. For a call
of 100,000 numbers that's about 0.3 ms a try. If the rule's top node has just the same arrangement
of children and binders, the term's is copied too, without its children.

A rule that fails at the top reads nothing below it, unless both top nodes have one child and no
binder. The term's could then be brackets that count as a variable, so the call copies the chain of
such nodes below it, and the node that ends the chain, without its children. That's about 0.1 ms for
each 1,000 nodes. If the chain is over 10,000 long, it copies the whole term, in about 0.1 s for a
million nodes.

If the rule doesn't fail at the top, `match_rule` takes a copy of the whole term apart, in about
0.8 s for a million nodes.

## What's proved

In short, it's proved that substituting captures nothing, that equality ignores just the bound
names, that closing undoes opening, and that a readable term means what the original did. Those
proofs are for one small tree, and not for yours. Only some pieces of rewriting are proved.

The proofs are about the calls that return. It isn't proved that a call never panics, or that it
ends.

**Of whole terms,** at any depth and with patterns of any size. The proofs run the package's real
code on a tree of its own (src/claims/sample.stet), whose nodes are variables that hold something
more, leaves, pairs, and binders of one child. They don't cover your own tree, even if `check_tree`
accepts it.

- Substituting and instantiating put each value in just where its variable was. Every other
  variable, in the term or in a value, still refers to what it did, even a position that points out
  of the term. Instantiating fails exactly when a variable that's used has no value.
- Two terms compare equal exactly when they're the same apart from the spellings of their hints.
- Opening and then closing gives the body back, and so does closing over distinct names and then
  opening.
- Opening fails exactly when a name is repeated, is already free in the body, or is missing for a
  variable that's used. It accepts a supply's names for the pattern, if the supply has avoided the
  body's free names and the pattern has each variable that's used.
- In a readable term, each bound variable's spelling leads to its own binder, and no free name's
  leads to any. No bound variable that's used is spelled as the wildcard. No two free names are
  spelled alike, and a written one keeps its spelling. That holds for terms that are shown together
  too, and whatever your respelling function returns.
- In a readable term, only a written free name or a wildcard is ever spelled as one of your reserved
  words, and no fresh name is ever spelled as the wildcard.
- `readable` fails if a term isn't locally closed. Otherwise it can only fail with
  `:repeated_offer`, and only if you gave it a respelling function.
- `bind_names` binds each written name to the nearest binder of its spelling, unless that's the
  wildcard, and changes nothing else. So a readable term that had no fresh free names reads back the
  same, apart from its hints, if both calls have the same wildcard or none.
- `free_names` and `has_free` find exactly the free names, and `is_locally_closed` is true exactly
  when every position has its binder and a place in its pattern.
- A variable that's renamed or renumbered keeps whatever else its node holds. For `rewrite` and
  `match_rule`, that's only tested.
- `check_tree` reports no mistake in any term of this tree.
- A rule is only made if each hole is declared once, lists no spelling twice, and is on the left.
  That a good rule is accepted is only tested.
- The `steps` that `rewrite` reports are never over the limit, and equal it if the term is
  unfinished. That every step is counted is only tested.
- `match_rule` leaves its term as it was.

**Of what a hole takes,** in that same tree. These are about three pieces of matching and rewriting.
The rest is only tested, including taking your term apart, finding the variables that a hole lists,
and putting the term back together. So it isn't proved that a whole step captures nothing.

- Moving a subterm to another place of its hole captures nothing. Each variable that the rule
  doesn't bind still refers to what it did, and a listed one becomes what's listed at the new place.
  No variable of a given term is captured either.
- The check of a hole's subterm passes exactly when each variable that it takes from the rule's
  binders is listed.
- The two subterms of a repeated hole are accepted exactly when their nodes are alike, and their
  variables are the same once the listed ones are lined up. Comparing two nodes is only tested.

**Of a supply:** it never returns a written name, one that it has returned before, or one that it
was told to avoid. Two supplies can return the same name.

**Of variables, apart from any tree.** These take it as given where each variable is, and which
binders are around it. Finding that out in your own tree isn't proved.

- Opening and then closing one variable gives it back, at any depth, and so does closing and then
  opening.
- When a position is moved under more binders, none of them captures it, and it still refers to the
  same variable.
- Renaming never spells a variable like an outer one that's used in its scope, or like another in
  its pattern, unless one of the two is a wildcard.
- A bound variable is spelled as the wildcard exactly when that's its hint and it isn't used.
- A fresh name is never spelled as the wildcard.
- Any other hint is kept unless it's reserved or would clash, and a wildcard clashes with nothing.

## What's only tested

In short, rewriting as a whole, the exact spellings that get printed, and every tree but the proofs'
own are only tested.

The tests compare the operations with slow, textbook versions (tests/support/model.tests). Their
random terms are full of shadowing, and have up to 100 nested binders and 80 variables in a pattern.
They alone cover:

- Nodes of other shapes, with many children, several binders, or several children under one binder.
- That renaming a whole term keeps every wildcard, and every other hint that it can. Choosing the
  spellings is proved, but not that the choice is given the term's true hints, uses and clashes.
- Who gives way in a clash, what a new spelling looks like, the order of `free_names`, and which
  error a failure gives.
- That a variable takes your function's first usable offer, and that only a repeat fails the call.
- That `check_tree` finds and names each mistake, and that it accepts other trees that are right.
- Matching and rewriting as a whole, against tests/support/rule_model.tests, on small random rules
  and terms. That includes that no step captures a variable or lets one escape, that a rule matches
  just when its holes can be filled, what each spelling means, the order of steps, the hints, that
  the steps of a finished call leave no match, and which rules are refused.
- Trees that keep rules of their own, and brackets that count as a variable. That includes that
  equality is right on them, that rewriting by no rules returns the term, that matching leaves it as
  it was, and that they're given no more than they have to accept. The proofs' tree accepts anything,
  and has no node with just one child.
- Saving variables and patterns, and children that are `Frozen` or in a `Map`.

## Checking your tree

A slip in your five functions can give wrong answers in silence. So have a test call `check_tree` on
a term that has each kind of node. It takes time in proportion to the term, and at any of these it
fails with a `Mistake` that says which in plain words:

| Mistake | Other calls that panic at it |
|-|-|
| A child is handed over twice, or a change to it is dropped | None |
| A pattern is handed over twice, or a change to its hints is dropped | `readable`, `readable_together` and `rewrite`, and `match_rule` if a hole takes that node |
| What a node hands over changes between calls, as when it reorders its children, or hands over a child and also a part of it | None |
| `as_variable` doesn't return what `from_variable` or `set_variable` was given | None |
| A variable reports a child or a binder | All that reach it |
| A node doesn't leave just the binders that it enters | All that reach it, but `is_alpha_equal` |

**It can't see a child that's never handed over,** or a pattern. To find one, put a different name
in each child and expect to get them all back, and use each binder's variable.

```stet
test "my tree's functions are right, and leave nothing out" {
  (a, b, x) = (Name("a"), Name("b"), Name("x"))
  term = Term.apply(variable(a), lambda([x], :apply(variable(x), variable(b))))
  expect term.check_tree() succeeds
  expect term.free_names() == Set.of([a, b])
  expect term.is_locally_closed()
}
```

Nor does anything find these:

- `map_children` puts a child under the wrong binders.
- It mishandles a pattern that has no variables, so give the check patterns that have some.
- It keeps a child's change only if the new child is a variable, which is all that the check tries.
- `same_node` ignores a difference that matters, such as which placeholder a `Map` has for a key.
- `set_variable` drops something else that the node holds.
- The tree refuses or changes something that it has to accept, but that the check doesn't try.

A node that hands over itself, in place of its child, runs out of stack, even in `check_tree`.

## Working on the package

A change has to pass `stet prove --thorough`, and then `stet test --thorough --scripts`. NOTES.md
has the rules that it must keep.

| Where | What's there |
|-|-|
| binders.stet | It declares the main types, and what a user's tree has to provide. |
| src/ | These are the operations. They're built on walk.stet for a whole term, and nodes.stet for one node. |
| src/claims/ | These are the words that claims use, the tree that they're proved for, and the laws. |
| proofs/ | These are the steps that the prover needs help with. |
| tests/ | Each file tests a group of calls. |
| tests/trees/ | Each file tries the calls on one unusual kind of tree. |
| tests/support/ | These are the slow models, the notation, and the helpers that tests share. |
| test/ | These scripts time large terms, and run this page's examples. |
