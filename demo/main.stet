// Simplifies a few expressions that would go wrong if variables were only names.

import binders { Name, Pattern, Supply, Syntax }

import ./expr { Expr }

// These two build what a parser would, where every variable is still a name.
fn name(spelling: Str) -> Expr { :variable(:free(Name(spelling))) }
fn function(take hints: List<Text>, take body: Expr) -> Expr { :function(Pattern { hints }, body) }

fn simplify_and_print(parsed: Expr, edit supply: Supply) -> Expr {
  term = parsed.bind_names()
  simpler = expr.simplify(term, edit supply)
  Console.print(expr.show(term))
  Console.print("  becomes {expr.show(simpler)}")
  Console.print("  with free variables {simpler.free_names().keys()}")
  simpler
}

fn main() {
  var supply = Supply.new()
  adder = function(["x"], function(["y"], :add(name("x"), name("y"))))

  // The y that's passed in has to stay apart from the adder's own.
  add_y = simplify_and_print(:call(adder, [name("y")]), edit supply)

  // Here nothing clashes, so y keeps its spelling.
  _ = simplify_and_print(:call(adder, [:add(:number(1), :number(2))]), edit supply)

  // One binder introduces both variables, so they're swapped and not merged.
  swapped = Expr.let_in(Pattern { hints: ["x", "y"] }, [name("y"), name("x")], :call(name("f"), [
    name("x"),
    name("y"),
  ]))
  _ = simplify_and_print(swapped, edit supply)

  for hint in ["z", "y"] {
    other = function([hint], :add(name("y"), name(hint))).bind_names()
    verdict = if add_y.is_alpha_equal(other) { "equals" } else { "differs from" }
    Console.print("{expr.show(add_y)} {verdict} {expr.show(other)}")
  }
}
