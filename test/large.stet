// Runs each operation on a large, a deep and a wide term, checks its answer, and logs its time.

import binders { Name, Pattern, Position, Supply, Syntax }

import ../demo/expr { Expr }
import ../tests/support/building { name, position, repeated }
import ../tests/support/timing { check, timed }

// Puts a term under this many binders of x.
fn nested(depth: Size, take inner: Expr) -> Expr {
  repeated(depth, inner, (take body) => :function(Pattern { hints: ["x"] }, body))
}

// A million nodes: a balanced sum, with a binder of x above each leaf.
fn balanced(height: Size) -> Expr {
  leaf = Expr.function(Pattern { hints: ["x"] }, :add(name("x"), name("free")))
  repeated(height, leaf, (take half) => :add(copy half, half))
}

// Nested binders, whose variables are all used at the bottom.
fn deep(depth: Size) -> Expr {
  var term = Expr.call(name("free"), List.filled_by(depth, at => name("x{at}")))
  for at in 0..depth { term = :function(Pattern { hints: ["x{at}"] }, term) }
  term
}

// One binder whose variables are all used.
fn wide(size: Size) -> Expr {
  hints = List.filled_by(size, at => "x{at}")
  :function(Pattern { hints }, :call(name("free"), hints.map(hint => name(hint))))
}

fn passes_check(term: Expr) -> Bool {
  term.check_tree() catch _ { return false }
  true
}

fn exercise(title: Str, take parsed: Expr) {
  Console.print("{title}")
  free = Name("free")
  term = timed("bind_names", () => parsed.bind_names())
  check("free_names", () => term.free_names().keys() == [free])
  check("is_locally_closed", () => term.is_locally_closed())
  check("check_tree", () => passes_check(term))

  body = timed("close", () => term.close([free]))
  reopened = timed("open", () => body.open([free]))
  check("is_alpha_equal", () => reopened.is_alpha_equal(term))

  // Putting x0 and x under their namesakes leaves the renaming with clashes to mend.
  value = Expr.add(name("x"), name("x0"))
  substituted = timed("substitute", () => term.substitute(free, value))
  instantiated = timed("instantiate", () => body.instantiate([value]))
  readable = timed("readable", () => substituted.readable())
  check("read back", () => readable.tree.bind_names().is_alpha_equal(instantiated))
}

// The worst case for renaming: every binder has the same hint, and all but one have to give it up.
fn exercise_clashes(depth: Size) {
  Console.print("{depth.with_commas()} nested binders of x")
  uses = List.filled_by(depth, at => position<Expr>(at, 0))
  term = nested(depth, :call(:number(0), uses))

  readable = timed("readable", () => term.readable())
  check("read back", () => readable.tree.bind_names().is_alpha_equal(term))

  respelled = timed("readable, respelling my way", () => term.readable(respell: subscripted))
  check("read back", () => respelled.tree.bind_names().is_alpha_equal(term))
}

fn subscripted(hint: Str, number: Int) -> Text { "{hint}_{number}" }

// Converts and prints a tree that should come back as it is.
fn check_prints_as_it_is(title: Str, parsed: Expr) {
  check(title, 5s, () => parsed.bind_names(wildcard: "_").readable(wildcard: "_").tree == parsed)
}

fn exercise_wildcards(size: Size) {
  Console.print("{size.with_commas()} wildcards, or pairs of them")
  pattern = Pattern { hints: List.filled(size, "_") }
  check_prints_as_it_is("one pattern", :function(pattern, name("a")))

  parsed =
    repeated(size, name<Expr>("a"), (take body) => :function(Pattern { hints: ["_", "_"] }, body))
  check_prints_as_it_is("nested binders", parsed)

  // These are all used, so none of them can keep its hint.
  term = Expr.function(pattern, :call(name("_"), List.filled_by(size, at => position(0, at))))
  check("used variables", () => {
    term.readable(wildcard: "_").tree.bind_names(wildcard: "_").is_alpha_equal(term)
  })
}

// Answers that depend on counting every binder, or every variable of a pattern.
fn exercise_far_ends(size: Size) {
  Console.print("the far end of {size.with_commas()} binders or variables")
  outside = position<Expr>(0, 0)
  expected = nested(size, position(size, 0))
  check("substitute", () => nested(size, name("y")).substitute(Name("y"), outside) == expected)
  check("instantiate", () => expected.instantiate([outside]) == expected)
  check("is_locally_closed", () => not expected.is_locally_closed())

  shorter = Expr.function(Pattern { hints: List.filled(size, "x") }, outside)
  longer = Expr.function(Pattern { hints: List.filled(size + 1, "x") }, outside)
  check("is_alpha_equal", () => not shorter.is_alpha_equal(longer))
}

// Makes a small call many times, which should take a small part of its limit.
fn check_is_quick(title: Str, call: concurrent fn() -> Bool fails binders.BindingError) {
  check(title, 5s, () => {
    for _ in 0..50_000 {
      if not call() { return false }
    }

    true
  })
}

// A call only looks things up in a table that it's given, such as all of a library's constants, so
// its time shouldn't depend on that table's size.
fn exercise_tables(size: Size) {
  Console.print("50,000 calls on a small term, with a table of {size.with_commas()}")
  words = List.filled_by(size, at => "constant_{at}")
  reserved = Set.of(words)
  values = words.map(word => name<Expr>(word))
  definitions = Map.of(words, word => (Name(word), name<Expr>("x")))

  constant = name<Expr>("constant_0")
  body = Expr.add(position(0, 0), constant)
  check_is_quick("instantiate", () => body.instantiate(values) == :add(constant, constant))
  check_is_quick("substitute_all", () => constant.substitute_all(definitions) == name<Expr>("x"))

  // The binder has to be respelled, so the search for a new spelling is timed too.
  term = nested(1, :add(position(0, 0), name("x")))
  check_is_quick("readable", () => term.readable(reserved).spellings.size == 1)
  check_is_quick("readable, respelling my way", () => {
    term.readable(reserved, subscripted).spellings.size == 1
  })

  check_is_quick("readable_together", () => {
    binders.readable_together([term, constant], reserved).spellings.size == 2
  })
}

fn main() {
  exercise("a million nodes", balanced(18))
  exercise("100,000 nested binders", deep(100_000))
  exercise("a pattern of 100,000 variables", wide(100_000))
  exercise_clashes(100_000)
  exercise_wildcards(100_000)
  exercise_far_ends(100_000)
  exercise_tables(200_000)

  Console.print("300,000 nested binders")
  check("check_tree", () => passes_check(nested(300_000, name("x"))))

  Console.print("opening each of 2,000 nested binders in turn, which is quadratic")
  term = deep(2000).bind_names()
  check("simplify", () => {
    var supply = Supply.new()
    expr.simplify(term, edit supply).is_alpha_equal(term)
  })
}
