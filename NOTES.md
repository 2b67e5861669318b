# Notes

## Open questions about the spec
- Should readable renaming respell free variables? It has to for fresh ones, or two that were both
  made from `x` would print alike. So those get spellings too, which the result lists. A free name
  that a person wrote is never respelled.
- Should a written free name give way to a reserved word? It doesn't, so a variable `pi` prints just
  like the constant `pi`. Respelling it, or failing, would be the alternatives.
- Should users choose how a clash is respelled? Adding a number turns the hint `-` into `-1` and an
  empty one into `1`, which read as numbers, and the pattern `_ _` prints as `_ _1`.
- Should `set_variable` be required? It's optional, as the spec doesn't list it. So a tree that
  lacks it silently loses whatever its `same_node` ignores in a variable, such as a source location.
- Should there be a call that checks a user's `map_children`, for their tests? Today a child that's
  handed over twice is closed wrongly, and one that's left out or copied isn't substituted in, with
  no warning. Checking on every call would take extra walks.
- Should `open` and `instantiate` take the pattern, and refuse the wrong number of items? Today
  `fn x y => x` can be instantiated with one value.
- Should shared subterms stay shared? They don't, so 22 `Frozen` nodes that each hold the next twice
  cost as much as 8 million. Keeping them would need a way to tell that a child has no variable to
  change.

## Rules that must always hold
1. Substituting never changes what any variable refers to: nothing is captured.
2. Two terms compare equal exactly when they differ only in the names of their bound variables.
3. If I open a binder with fresh names and close it over them, I get my term back.
4. A fresh name is one that I'm not already using.
5. In a readable term, every variable still refers to what it did.
6. A readable term keeps my spellings, apart from those that would clash.

## Other rules that a user would notice
- If a name is listed twice in a pattern, `close` and `bind_names` bind the later one. `readable`
  keeps the hint for the earlier one.
- `open` and `instantiate` don't see the pattern, so they accept more or fewer items than it has, as
  long as each variable that's used has one.
- `open` accepts a written name, if it isn't free in the body.
- Harmless shadowing is kept, so `fn x => fn x => x` prints as it is.
- In a clash, a written free name wins, then a fresh one (the first to occur), then the outer
  binder.
- A new spelling is the hint and a number, as in `x1`, or `x1_1` if the hint ends in a digit. No
  other variable in the term has it, as a hint or as a spelling.
- A written free name keeps its spelling even if that's reserved.
- Spellings are compared byte for byte, so a language that ignores case has to fold it first.
- `readable` fails on a term that isn't locally closed.
- The checks on `map_children` don't wait for a wrong answer: `readable` panics at a pattern that's
  handed over twice even if none of its hints would change.
- Two nodes that hand over their children in different orders are different, even if `==` ignores
  that, as it does for a `Map`.
- `free_names` lists names in the order that `map_children` first reaches them.
- Outside `readable`, a fresh name prints as `x#3`, and a position as `^depth.index`.
