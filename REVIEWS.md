# Reviews

## 2027-01-06, at 0eea113

I read the code and tried it from callers that aren't committed.

- Trees of other designs: binders whose names are a Map's keys, and types beside expressions. Both
  bugs came from these.
- 6,000 more random sets of rules against the model, comparing four steps at once with one at a
  time, and reading the printed results back with a wildcard. All agreed.
- Wildcards together with rules, `open` and `close`. Reserved words, and hints such as `é`, `x1_`
  and `-`.
- Terms 100,000 deep or 200,000 wide, 200,000 clashes on one hint, 200,000 terms shown together,
  and rules that swap, reassociate or grow a term. The times fit README.md.

### Bugs

**1. If a binder's names are a Map's keys, rewriting loses parts of the term, and different terms
compare equal.** Neither gives a warning, and `check_tree` accepts every term below.

The tree has variables, numbers, `add`, a recursive `let_in(Map<Text, T>, T)`, and
`lambda(Map<Text, Text>, T)`, whose Map gives each parameter's type. `same_node` is `self == other`,
and `map_children` has:

```stet
:let_in(definitions, body) => {
  var pattern = Pattern { hints: definitions.keys() }, values = definitions.values()
  visitor.enter(edit pattern)
  for edit value in values { visitor.child(edit value) }
  visitor.child(edit body)
  visitor.leave()
  definitions = Map()
  for at, value in values { definitions[pattern.hints[at]] = value }
}
:lambda(parameters, body) => {
  var pattern = Pattern { hints: parameters.keys() }
  types = parameters.values()
  visitor.under(edit pattern, edit body)
  parameters = Map()
  for at, one in types { parameters[pattern.hints[at]] = one }
}
```

Each term comes from `bind_names`, and `L` is `let x = 1, y = 2 in x + y`.

| Input | Right answer | What it did |
|-|-|-|
| `L.rewrite([], 0)` | `L`, since there's no rule | `^0.0 + ^0.1`, in 0 steps, finished |
| `L + z`, rewritten by `A + 0` → `A` | `L + z`, since nothing matches | `z`, in 0 steps, finished |
| `L + 0`, matched with that rule | `A` takes `L` | `A` takes `^0.0 + ^0.1` |
| `fn x: Int, y: Int => x`, rewritten by no rules | The same term | `fn x: Int => x` |
| That function, `is_alpha_equal` to `fn x: Bool, y: Int => x` | false, since a type differs | true |

That breaks rules 2 and 8 of NOTES.md. If the `let` hands over its values before its pattern,
`L.rewrite([], 0)` panics instead, with "map_children handed over a pattern twice, or dropped a
change to it". `readable` prints `L` correctly either way.

Such a tree can't hold a pattern that repeats a hint, but none of these terms has one. SPEC.md is
for a tree that the user has already designed, and README.md doesn't rule this one out. If it counts
as dropping a change to its hints, then README.md says that `check_tree` fails and `rewrite` panics.

**2. Rules panic on a tree that has both types and expressions.** The tree is:

```stet
type Ty = variable(Variable) | int | list(Ty) | arrow(Ty, Ty)
type Ex = variable(Variable) | lambda(Pattern, Ty, Ex) | apply(Ex, Ex)
type Node = ty(Ty) | ex(Ex)  // This is the Syntax.
```

`map_children` wraps each child in a Node, hands it over and unwraps it. It accepts a variable in
any place, any type for a type, and any expression for an expression. Otherwise it panics.

The input is `fn (x: list(int)) => x`. `rewrite([], 0)` should return it as it is, since there's no
rule and the caller has put nothing in a wrong place. Instead the tree was given an expression for
the type inside `list`, and panicked. So did `Rule.new` with that term as its sides, and
`match_rule` with the rule `A` → `A`.

`check_tree`, `bind_names`, `substitute`, `readable` and `is_alpha_equal` all work on this tree, and
so does rewriting `fn (x: arrow(int, int)) => x`. README.md says that children may be reached
"through your other types", and doesn't say that every node has to fit in every child's place.

### For the owner to decide

README.md or NOTES.md names each of these gaps. I tried them, and they could hurt a user.

- **A fresh name can print as the wildcard.** `(f _#1)` prints as `(f _)` with `_` as the wildcard.
  In the ticket's language that asks the checker to infer a term. NOTES.md has this as a question.
- **A rule treats `_` as a hint to inherit.** `fn _ _ => A` → `g _ _ => A` turns `fn y _ => a` into
  what prints as `g y y1 => a`, so a user sees a variable that they never wrote. And
  `fn _ => A` → `g _ x => (A x)` turns `fn x => a` into `g x x1 => (a x1)`, where the rule's
  wildcard has cost `x` its hint.
- **`close` lets `_` bind.** Closing `(f _)` over `_` gives `(f ^0.0)`. So a parser that builds its
  binders as README.md's `lambda` does still has the ticket's problem.
- **Two supplies give the same names, and `close` can't tell.** Open `(^0.0 g)` with one's `x#1`,
  put the other's `x#1` for `g`, and close it. That gives `(^0.0 ^0.0)`, with no warning.
- **A rule that never matches can be quadratic.** `fn x => A` → `A`, on nested binders that each use
  their variable last, takes 7 s for 10,000 and 30 s for 20,000, in 0 steps. The limit counts
  neither that nor size: `f(A)` → `f(A + A)` takes 1.3 GB in 23 steps.
- **A new spelling is never used again, even in a separate scope.** With README.md's `primes`,
  20,000 functions side by side that each give up `x` take 635 MB to rename.
- **The stack ends well short of README.md's million.** With the demo's tree, 150,000 nested binders
  work, and 200,000 panic.
