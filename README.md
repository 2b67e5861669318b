# binders

Locally nameless variable binding for a syntax tree of your own design. SPEC.md has the brief.
