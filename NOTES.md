# Notes

## Open questions about the spec
None.

## Rules that must always hold
1. Substituting never changes what any variable refers to: nothing is captured.
2. Two terms compare equal exactly when they differ only in the names of their bound variables.
3. If I open a binder with fresh names and close it over them, I get my term back, with all that its
   variables' nodes hold.
4. A fresh name is one that I'm not already using.
5. Whatever my respelling function returns, every variable in a readable term still refers to what
   it did.
6. A readable term keeps my spellings, apart from those that would clash.
7. The check never reports a mistake in a tree whose functions are right.
8. Rewriting never captures a variable or lets one escape its binder. Unless its hole lists it, a
   variable that's carried over still refers to what it did.
9. A rule matches exactly when its holes can be filled, within what they list, so that its left side
   equals the part.
10. If I name no wildcard, no spelling is treated as one.
11. A wildcard never makes a variable with another hint give up that hint.
12. Rewriting by no rules returns my term, and matching leaves it as it was. Like rule 2, that holds
    on a tree that keeps rules of its own, if it accepts what README.md says it has to.
13. If I name a wildcard, no fresh name prints as it.

## Other rules that a user would notice
- If a name is listed twice in a pattern, `close` and `bind_names` bind the later one. `readable`
  keeps the hint for the earlier one.
- `open` and `instantiate` don't see the pattern, so they accept more or fewer items than it has, as
  long as each variable that's used has one.
- `open` accepts a written name, if it isn't free in the body.
- Harmless shadowing is kept, so `fn x => fn x => x` prints as it is.
- In a clash, a written free name wins, then a fresh one (the first to occur), then the outer
  binder.
- The respelling function serves fresh names and bound variables alike. An offer that an earlier
  variable with the same hint took counts as the first of a repeat.
- With no respelling function, a new spelling is the hint and a number, as in `x1`, or `x1_1` if the
  hint ends in a digit. So with no wildcard, `_ _` prints as `_ _1`.
- Converting and readable renaming can each be given one spelling as the wildcard. In a pattern it
  binds nothing, keeps its place, and is never respelled. A name with that spelling stays free.
- A bound variable that's used isn't a wildcard, whatever its hint. If that's the wildcard's
  spelling, it's respelled, or its uses would read as free (rule 5).
- No variable is given the wildcard as a new spelling. Such an offer is passed over, like a reserved
  one.
- A written free name keeps its spelling even if that's reserved, since people keep their constants
  as free names.
- Spellings are compared byte for byte, so a language that ignores case has to fold it first.
- `readable` fails on a term that isn't locally closed.
- The checks on `map_children` don't wait for a wrong answer: `readable` panics at a pattern that's
  handed over twice even if none of its hints would change.
- Two nodes that hand over their children in different orders are different, even if `==` ignores
  that, as it does for a `Map`.
- `free_names` lists names in the order that `map_children` first reaches them.
- Outside `readable`, a fresh name prints as `x#3`, and a position as `^depth.index`.
- Making a rule fails, and names the culprit, if a hole is declared twice, lists a spelling twice or
  isn't on the left, if a listed spelling means nothing somewhere, if a given term has a hole that
  lists any, or if one of its terms isn't locally closed.
- If one of a rule's patterns has a hint twice, a listed spelling means the later one.
- A term may be given for a spelling that never needs it. It's checked like any other.
- In the term that's being rewritten, a name that's spelled like a hole is an ordinary name.
- A given term's bound variables inherit hints as the right side's do. The "first" namesake on the
  left is the first that `map_children` reaches.
- If a new node can't hold the hints that it inherits, the first variable with each hint keeps it,
  and the later ones get `v0`, `v1` and so on, passing over any that the node has. Its patterns
  still share a hint if it can hold that.
- A node that counts as a variable, such as brackets around one, is a single part, and in a rule
  it's replaced whole if that variable is a hole.
- `rewrite` panics at a negative limit.
