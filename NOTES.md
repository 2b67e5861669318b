# Notes

## Open questions about the spec
- Should readable renaming respell free variables? It has to for fresh ones, or two that were both
  made from `x` would print alike. So those get spellings too, which the result lists. A free name
  that a person wrote is never respelled.

## Rules that must always hold
1. Substituting never changes what any variable refers to: nothing is captured.
2. Two terms compare equal exactly when they differ only in the names of their bound variables.
3. If I open a binder with fresh names and close it over them, I get my term back.
4. A fresh name is one that I'm not already using.
5. In a readable term, every variable still refers to what it did.
6. A readable term keeps my spellings, apart from those that would clash.
