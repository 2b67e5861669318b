# Reviews

## 2027-01-06, at 0eea113

I read the code and tried it from callers that aren't committed.

- Trees of other designs: binders whose names are a Map's keys, and types beside expressions. Both
  bugs came from these.
- 6,000 more random sets of rules against the model, comparing four steps at once with one at a
  time, and reading the printed results back with a wildcard. All agreed.
- Wildcards together with rules, `open` and `close`. Reserved words, and hints such as `é`, `x1_`
  and `-`.
- Terms 100,000 deep or 200,000 wide, 200,000 clashes on one hint, 200,000 terms shown together,
  and rules that swap, reassociate or grow a term. The times fit README.md.

### Bugs

**1. If a binder's names are a Map's keys, rewriting loses parts of the term, and different terms
compare equal.** Neither gives a warning, and `check_tree` accepts every term below.

The tree has variables, numbers, `add`, a recursive `let_in(Map<Text, T>, T)`, and
`lambda(Map<Text, Text>, T)`, whose Map gives each parameter's type. `same_node` is `self == other`,
and `map_children` has:

```stet
:let_in(definitions, body) => {
  var pattern = Pattern { hints: definitions.keys() }, values = definitions.values()
  visitor.enter(edit pattern)
  for edit value in values { visitor.child(edit value) }
  visitor.child(edit body)
  visitor.leave()
  definitions = Map()
  for at, value in values { definitions[pattern.hints[at]] = value }
}
:lambda(parameters, body) => {
  var pattern = Pattern { hints: parameters.keys() }
  types = parameters.values()
  visitor.under(edit pattern, edit body)
  parameters = Map()
  for at, one in types { parameters[pattern.hints[at]] = one }
}
```

Each term comes from `bind_names`, and `L` is `let x = 1, y = 2 in x + y`.

| Input | Right answer | What it did |
|-|-|-|
| `L.rewrite([], 0)` | `L`, since there's no rule | `^0.0 + ^0.1`, in 0 steps, finished |
| `L + z`, rewritten by `A + 0` → `A` | `L + z`, since nothing matches | `z`, in 0 steps, finished |
| `L + 0`, matched with that rule | `A` takes `L` | `A` takes `^0.0 + ^0.1` |
| `fn x: Int, y: Int => x`, rewritten by no rules | The same term | `fn x: Int => x` |
| That function, `is_alpha_equal` to `fn x: Bool, y: Int => x` | false, since a type differs | true |

That breaks rules 2 and 8 of NOTES.md. If the `let` hands over its values before its pattern,
`L.rewrite([], 0)` panics instead, with "map_children handed over a pattern twice, or dropped a
change to it". `readable` prints `L` correctly either way.

Such a tree can't hold a pattern that repeats a hint, but none of these terms has one. SPEC.md is
for a tree that the user has already designed, and README.md doesn't rule this one out. If it counts
as dropping a change to its hints, then README.md says that `check_tree` fails and `rewrite` panics.

**2. Rules panic on a tree that has both types and expressions.** The tree is:

```stet
type Ty = variable(Variable) | int | list(Ty) | arrow(Ty, Ty)
type Ex = variable(Variable) | lambda(Pattern, Ty, Ex) | apply(Ex, Ex)
type Node = ty(Ty) | ex(Ex)  // This is the Syntax.
```

`map_children` wraps each child in a Node, hands it over and unwraps it. It accepts a variable in
any place, any type for a type, and any expression for an expression. Otherwise it panics.

The input is `fn (x: list(int)) => x`. `rewrite([], 0)` should return it as it is, since there's no
rule and the caller has put nothing in a wrong place. Instead the tree was given an expression for
the type inside `list`, and panicked. So did `Rule.new` with that term as its sides, and
`match_rule` with the rule `A` → `A`.

`check_tree`, `bind_names`, `substitute`, `readable` and `is_alpha_equal` all work on this tree, and
so does rewriting `fn (x: arrow(int, int)) => x`. README.md says that children may be reached
"through your other types", and doesn't say that every node has to fit in every child's place.

### For the owner to decide

README.md or NOTES.md names each of these gaps. I tried them, and they could hurt a user.

- **A fresh name can print as the wildcard.** `(f _#1)` prints as `(f _)` with `_` as the wildcard.
  In the ticket's language that asks the checker to infer a term. NOTES.md has this as a question.
- **A rule treats `_` as a hint to inherit.** `fn _ _ => A` → `g _ _ => A` turns `fn y _ => a` into
  what prints as `g y y1 => a`, so a user sees a variable that they never wrote. And
  `fn _ => A` → `g _ x => (A x)` turns `fn x => a` into `g x x1 => (a x1)`, where the rule's
  wildcard has cost `x` its hint.
- **`close` lets `_` bind.** Closing `(f _)` over `_` gives `(f ^0.0)`. So a parser that builds its
  binders as README.md's `lambda` does still has the ticket's problem.
- **Two supplies give the same names, and `close` can't tell.** Open `(^0.0 g)` with one's `x#1`,
  put the other's `x#1` for `g`, and close it. That gives `(^0.0 ^0.0)`, with no warning.
- **A rule that never matches can be quadratic.** `fn x => A` → `A`, on nested binders that each use
  their variable last, takes 7 s for 10,000 and 30 s for 20,000, in 0 steps. The limit counts
  neither that nor size: `f(A)` → `f(A + A)` takes 1.3 GB in 23 steps.
- **A new spelling is never used again, even in a separate scope.** With README.md's `primes`,
  20,000 functions side by side that each give up `x` take 635 MB to rename.
- **The stack ends well short of README.md's million.** With the demo's tree, 150,000 nested binders
  work, and 200,000 panic.

## 2027-01-06, at 64c372b

A second review of the same code, so the two bugs above are still open. I read the code and the two
earlier feature tickets, and tried these from callers that aren't committed.

- Trees that keep a rule of their own: a normal form, valid identifiers, or small positions. Bugs 1
  to 3 came from these.
- Large rules, wide values, many rules on one goal, and a respelling function that ignores its hint.
  Bugs 4 to 6 came from these.
- Adding the package to a new project with `stet add`, and testing and releasing README.md's code
  there. That works, and so do 64 tasks that share one list of rules.
- 20,000 random sets of rules, on a generic tree with `Frozen` and `Box` children, source lines, and
  tuples of one item that count as their variable. Matches that were built from a known answer gave
  it back. Five steps at once equalled one at a time, opening before rewriting equalled opening
  after, and `is_finished` agreed with `match_rule` at every part.

### Bugs

In the trees of bugs 1 to 3, `same_node` is `self == other`. The others use the demo's tree.

**1. `match_rule` can destroy the caller's term, with no warning.** The tree is:

```stet
type F = variable(Variable) | neg(F) | both(F, F) | all(Pattern, F)
```

It never holds a double negation. So `map_children` hands over each child as usual, and ends with:

```stet
if self is :neg(:neg(inner)) { self = copy inner }
```

The rule is `neg(both(A, B))` → `A`, and `t` is a `var`.

| Input | Right answer | What it did |
|-|-|-|
| `t` is `neg(p)`, and is matched with the rule | None, and `t` as it was | None, and `t` is now `^0.0` |
| `t` is `neg(both(p, q))`, and is matched with it | `p` and `q`, and `t` as it was | None, and `t` is now `^0.0` |
| `both(neg(both(p, q)), neg(r))`, rewritten by no rules | The same term | Panicked at a guard in `List.split_off` |

README.md says that `match_rule` leaves the term as it was, and the second row also breaks rule 9 of
NOTES.md. `rewrite` does find that row's match. `check_tree` accepts all three terms, and
`substitute`, `readable` and `is_alpha_equal` work on this tree.

README.md warns of a tree that "keeps a child's change only if the new child is a variable". This
one drops no change, and no term, rule or right answer here has a double negation.

**2. Equality and rewriting panic if a binder's name has to be an identifier.** The tree is:

```stet
type Ident = Text where it.bytes.first() is some('a'..='z' | '_')
type T = variable(Variable) | lambda(Ident, T)
```

`map_children` hands over `Pattern { hints: [name] }`, and then stores its hint back in `name`.

`fn x => x` should be `is_alpha_equal` to `fn y => y`, by rule 2, and `rewrite([], 0)` should return
it as it is. Both panic with "not a valid Ident", though the caller only gave valid names.
`check_tree` accepts the term, and `bind_names` and `readable` work. README.md mentions placeholders
for hints, but not that a tree has to accept any text as one.

**3. If a tree stores small positions, a long list panics, even with no variable in it.** The tree
is for a language with at most 256 parameters to a function, and its `from_variable` converts a
position with `u8(…)`.

```stet
type T = free(Name) | bound(u8, u8) | number(Int) | list(List<T>) | lambda(Pattern, T)
```

The input is a list of 257 numbers. It should equal itself, pass `check_tree`, come back from
`rewrite([], 0)`, and not match `0` → `1`. All four calls panic in that conversion. `bind_names`,
`substitute`, `close`, `open` and `readable` work on it.

`check_tree` accepts a list of 256, so the test that README.md suggests wouldn't warn of this.
README.md ties no position to a node's width, and src/checking.stet says that a tree may store its
numbers in narrower types.

**4. Inlining a wide value takes over a minute, where a tenth of a second would do.** The rule is
`let x = A in B[x]` → `B[x]`, with `A` for `x`. Start with one call of 100,000 numbers, and put
`let x = … in x` around it 20,000 times.

Rewriting that takes 79 s, for 20,000 steps. The value is never under a binder, so README.md says
that it's "carried over for nothing, however large". With `g(…)` around the same call, it takes
0.11 s.

**5. Renaming is quadratic in time and memory if the respelling function ignores its hint.** The
function offers `"t{number}"`, as for a query's aliases. The term is one binder of `c0` to `c9999`,
around a call of the free names `c0` to `c9999`, so each variable gives way.

`readable` takes 7.7 s and 3.5 GB, and with half as many names 1.9 s and 0.9 GB. With
`"{hint}_{number}"` it takes 0.02 s and 14 MB. README.md says that the call takes time in proportion
to the terms that it reads and writes. Unlike the primes in the last review, these spellings are
short.

**6. `Rule.new` runs out of stack at the depth that README.md says is tested.** The input is a rule
with no holes that unfolds the constant `c` into 100,000 nested `fn x` around `z`, or its reverse.
The rule should be made, but the call panics with "The recursion is too deep". The unfolding works
with 70,000, and `substitute` and `rewrite` both accept the term of 100,000.

### For the owner to decide

README.md or NOTES.md names each of these gaps, and the last review doesn't list them.

- **Brackets around a hole vanish from a rule,** if they count as the variable inside them, as in
  tests/wrapping.tests. `brackets(A)` → `A` is accepted, and then uses all of a limit of 1,000 steps
  on `brackets(y + 0)` and leaves the brackets there. `A + 0` → `negate(brackets(A))` turns
  `y + y + 0` into `negate(y + y)`. Putting `y + y` for `A` in `negate(brackets(A))` by `substitute`
  loses them too. A printer that relies on those brackets would show another meaning.
- **Failing at a wide top node is slow in `match_rule`.** Trying `A + 0` → `A` 1,000 times on a call
  of 100,000 numbers takes 18 s. `rewrite` tries 1,000 such rules at all of its nodes in 0.3 s.
- **A repeated hole can take exponential time, on a small term with a small answer.** Let `V` be `z`
  with `let x = … in x + x` around it 26 times. Inlining and `minus(A, A)` → `0` finish
  `minus(V, V)` in 53 steps, 13 MB and 18 s. With 20 `let`s it's 0.3 s, and the limit doesn't help.
