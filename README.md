# binders

Locally nameless variable binding for a syntax tree of your own design. A bound variable is stored
as a position and a free one as a name, and the original spellings are kept as hints for printing.
You get substitution that never captures, equality that ignores bound names, binders of whole
patterns, free-variable queries and readable renaming.

Add it with `stet add DIR local/binders`, where DIR is this folder.

## An example

Put a `Variable` in your variable nodes and a `Pattern` in your binders, and write four functions.

```stet
import local/binders { Name, Pattern, Supply, Syntax, Variable, Visitor }

type Term = variable(Variable) | apply(Term, Term) | lambda(Pattern, Term)

Term is Syntax {
  fn as_variable(self) -> Variable? { if self is :variable(v) { v } else { none } }
  fn from_variable(take variable: Variable) -> Term { :variable(variable) }

  // The package blanks the children and hints first, so this only compares what's left.
  fn same_node(self, other: Term) -> Bool { self == other }

  fn map_children(edit self, edit visitor: any Visitor<Term>) {
    match edit self {
      :variable(_) => {}
      :apply(function, argument) => {
        visitor.child(edit function)
        visitor.child(edit argument)
      }
      :lambda(pattern, body) => visitor.under(edit pattern, edit body)
    }
  }
}

fn variable(name: Name) -> Term { :variable(:free(name)) }
fn lambda(names: [Name], take body: Term) -> Term { :lambda(Pattern.of(names), body.close(names)) }

fn print(term: Term) -> Text {
  match term {
    :variable(v) => "{v}"
    :apply(function, argument) => "({print(function)} {print(argument)})"
    :lambda(pattern, body) => "fn {pattern.hints.join(" ")} => {print(body)}"
  }
}

fn main() {
  (x, y, z) = (Name("x"), Name("y"), Name("z"))

  // Put y for x in `fn y => (x y)`. The binder doesn't capture it.
  term = lambda([y], :apply(variable(x), variable(y))).substitute(x, variable(y))
  Console.print(print(term.readable().tree))  // fn y1 => (y y1)
  Console.print("{term.is_alpha_equal(lambda([z], :apply(variable(y), variable(z))))}")  // true

  // To work under a binder, open it with fresh names, and close the result over them.
  var supply = Supply.new()
  :lambda(pattern, body) = term else return
  names = supply.fresh_names(pattern)
  opened = body.open(names)
  Console.print("{opened.free_names().keys()}")  // [y, y#1]
  Console.print("{lambda(names, opened) == term}")  // true
}
```

demo/ is a larger one: an inliner for a language with `let` and functions of several parameters.

## The calls

Import `Syntax` by name wherever you call these.

| Call | What it does |
|-|-|
| `body.open(names)` | Turns a binder's variables into names. It fails if a name is repeated, already free in the body, or missing. |
| `term.close(names)` | Turns names into the variables of a binder whose pattern is `Pattern.of(names)`. |
| `body.instantiate(values)` | Puts terms in place of a binder's variables. It fails if one that's used has no value. |
| `term.substitute(name, value)`, `term.substitute_all(map)` | Puts terms in place of free names, all at once. |
| `term.free_names()`, `term.has_free(name)` | Finds the free variables. |
| `term.is_locally_closed()` | Says whether every position has its binder. Check this of a term that's read from outside. |
| `a.is_alpha_equal(b)` | Compares terms, ignoring bound names. Your tree's own `==` compares the hints too. |
| `term.readable(reserved)` | Returns a `tree` to print, with every variable spelled out. Pass your keywords and constants as `reserved`. |
| `binders.readable_together(terms, reserved)` | The same for several terms, such as a goal and its hypotheses. |
| `tree.bind_names()` | Turns a tree whose variables are all names, from a parser or from `readable`, into a term. |
| `supply.fresh(hint)`, `supply.fresh_names(pattern)` | Makes names that differ from every written name, and from each other. |
| `supply.avoid(term.free_names())` | Keeps a supply clear of a term that was saved earlier, or made with another supply. |

Print only what `readable` returns, since a term's hints may clash. And don't compute with that tree
until `bind_names` has turned it back.

## Describing your binders

A `Pattern` lists a binder's variables, and a `Position` picks one by its index. If your patterns
have structure, as in `(x, [y, _])`, keep that beside the `Pattern`, with an index for each
variable.

A child lies under each binder that its node has entered and not yet left.

| Binder | In `map_children` |
|-|-|
| A function or a quantifier | `under(pattern, body)` |
| `let` | `child(value)`, and then `under(pattern, body)` |
| The arms of a match | `under(pattern, body)` for each arm |
| A recursive `let`, or a query's columns | `enter(pattern)`, `child` for everything in scope, and `leave()`. Open and close each child with the same names. |
| A telescope, as in `(A: Type) (x: A)` | `child(type)` and `enter(pattern)` for each, and then `child(body)` and a `leave()` for each |

Hand over each pattern once. `under(pattern, value)` and then `under(pattern, body)` would describe
two binders that share their spellings, so `readable` panics at that.

The children needn't be direct fields, so `map_children` can reach them through your other types,
lists and `Frozen` values. Variables and patterns can be saved with your tree, as JSON or bytes.

A variable has no children, so write `(x : A)` as a node whose children are `x` and `A`. If a
variable's node holds more, such as a source location, write `set_variable` too, or the calls will
drop that.

## Cost

Each call takes time in proportion to the terms that it reads and writes. On a million nodes that's
about 0.1 s, or 0.3 s for equality and renaming. Queries and equality work on a copy, so they take
that long even when the answer is near the root.

Opening and closing each walk the body, so descending through nested binders is quadratic: 2,000 of
them take about 0.25 s. You can avoid that by not opening, since `instantiate` and `substitute` also
work on terms whose positions point to binders outside them.

The walks recurse. 100,000 nested binders are tested, and a term that's too deep for the stack, such
as a million of them, panics.

## What's proved

These are about the calls that return.

- A supply never returns a written name, one that it has returned before, or one that it was told to
  avoid.
- For any one variable of a body, at any depth, opening and then closing gives it back, and so does
  closing and then opening. Opening refuses only in the three cases above.
- When a position is moved under more binders, none of them captures it, and it still refers to the
  same variable.
- Given where each variable is in scope and where it's mentioned, renaming never spells two alike if
  one is mentioned in the other's scope. A variable loses its hint only to such a clash, or because
  the hint is reserved.

## What's only tested

Everything that walks a whole tree: applying those steps at the right depths, substitution,
equality, the queries, `bind_names`, and finding the scopes and mentions for renaming. Those are
compared with slow, textbook versions on random terms that are full of shadowing
(tests/model.tests).

Each walk but equality's checks that your `map_children` leaves every binder that it enters, and
panics if not. Every call panics at a variable that reports a child, and `readable` panics at a
pattern that's handed over twice. Nothing checks that it reports every child.
