# Notes

## Rules that must always hold
These hold on any tree that accepts what README.md says it has to, even one with rules of its own.

1. Substituting and rewriting never capture a variable or let one escape its binder. Each variable
   that's carried over still refers to what it did, unless a rule's hole lists it.
2. Two terms compare equal exactly when they differ only in the names of their bound variables.
3. If I open a binder with fresh names and close it over them, I get my term back, with all that its
   variables' nodes hold.
4. A fresh name is one that I'm not already using.
5. A readable term keeps my spellings, apart from those that would clash. Whatever my respelling
   function returns, every variable in it still refers to what it did.
6. A spelling is a wildcard only if I name it as one. Then no fresh name prints as it, and it never
   makes a variable with another hint give up that hint.
7. The check never reports a mistake in a tree whose functions are right.
8. A rule matches exactly when its holes can be filled, within what they list, so that its left side
   equals the part.
9. Rewriting by no rules returns my term, and matching leaves it as it was.

## Other rules that a user would notice
- If a pattern has a name twice, the later one is meant, in `close`, in `bind_names` and in a hole's
  list. `readable` keeps the hint for the earlier one.
- `open` and `instantiate` don't see the pattern, so they accept more or fewer items than it has, as
  long as each variable that's used has one.
- `open` accepts a written name, if it isn't free in the body.
- `free_names` lists names in the order that `map_children` first reaches them.
- Spellings are compared byte for byte, so a language that ignores case has to fold it first.
- Harmless shadowing is kept, so `fn x => fn x => x` prints as it is. In a clash, a written free
  name wins, then a fresh one (the first to occur), then the outer binder.
- With no respelling function, a hint that ends in a digit gets an underscore before its number, as
  in `x1_1`. With no wildcard either, `_ _` prints as `_ _1`.
- The respelling function serves fresh names and bound variables alike. An offer that an earlier
  variable with the same hint took counts as the first of a repeat.
- `readable` panics at a pattern that's handed over twice even if none of its hints would change.
- Making a rule fails, and names the culprit, if a hole is declared twice, lists a spelling twice or
  isn't on the left, if a listed spelling means nothing somewhere, if a given term has a hole that
  lists any, or if one of its terms isn't locally closed.
- A term may be given for a spelling that never needs it. It's checked like any other.
- In the term that's being rewritten, a name that's spelled like a hole is an ordinary name.
- A given term's bound variables inherit hints as the right side's do. The "first" namesake on the
  left is the first that `map_children` reaches.
- If a new node can't hold the hints that it inherits, the first variable with each hint keeps it,
  and the later ones get `v0`, `v1` and so on, passing over any that the node has. Its patterns
  still share a hint if it can hold that.
- A node that counts as a variable, such as brackets around one, is a single part, so no rule is
  tried inside it.
- `rewrite` panics at a negative limit.
