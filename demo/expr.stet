// A small language, what it tells the package about itself, and an inliner for it.

import binders { Pattern, Supply, Syntax, Variable, Visitor }

pub type Expr =
  | variable(Variable)
  | number(Int)
  | add(Expr, Expr)
  | call(Expr, List<Expr>)
  | function(Pattern, Expr)
  // The pattern's variables have the listed values, and are in scope only in the body.
  | let_in(Pattern, List<Expr>, Expr)

pub Expr is Syntax {
  fn as_variable(self) -> Variable? {
    if self is :variable(variable) { variable } else { none }
  }

  fn from_variable(take variable: Variable) -> Expr { :variable(variable) }

  // Change the variable in place, so that its node keeps anything else that it holds.
  fn set_variable(edit self, take variable: Variable) {
    if edit self is :variable(current) { current = variable }
  }

  fn same_node(self, other: Expr) -> Bool { self == other }

  // allow(may-not-terminate): the visitor is only given parts of this node.
  fn map_children(edit self, edit visitor: any Visitor<Expr>) {
    match edit self {
      :variable(_) | :number(_) => {}
      :add(left, right) => {
        visitor.child(edit left)
        visitor.child(edit right)
      }
      :call(callee, arguments) => {
        visitor.child(edit callee)
        for edit argument in arguments { visitor.child(edit argument) }
      }
      :function(pattern, body) => visitor.under(edit pattern, edit body)
      :let_in(pattern, values, body) => {
        for edit value in values { visitor.child(edit value) }
        visitor.under(edit pattern, edit body)
      }
    }
  }
}

// Makes one pass from the leaves up, inlining each let and each call of a function that's written
// in place, and adding up constants.
// allow(may-not-terminate): each call is on a child, and opening one doesn't make it any larger.
pub fn simplify(take expr: Expr, edit supply: Supply) -> Expr {
  match take expr {
    :add(left, right) => match (simplify(left, edit supply), simplify(right, edit supply)) {
      (:number(a), :number(b)) if a.checked_add(b) is some(sum) => :number(sum)
      (a, b) => :add(a, b)
    }
    :call(callee, arguments) => {
      values = simplify_all(arguments, edit supply)
      match simplify(callee, edit supply) {
        :function(pattern, body) if pattern.hints.size == values.size => body.instantiate(values)
        other => :call(other, values)
      }
    }
    :function(pattern, body) => :function(pattern, simplify_under(pattern, body, edit supply))
    :let_in(pattern, values, body) =>
      simplify_under(pattern, body, edit supply).instantiate(simplify_all(values, edit supply))
    leaf => leaf
  }
}

// To work under a binder, open it with fresh names, and close the result over them.
fn simplify_under(pattern: Pattern, take body: Expr, edit supply: Supply) -> Expr {
  names = supply.fresh_names(pattern)
  simplify(body.open(names), edit supply).close(names)
}

fn simplify_all(take exprs: List<Expr>, edit supply: Supply) -> List<Expr> {
  var simpler = List<Expr>()
  for expr in take exprs { simpler.push(simplify(expr, edit supply)) }
  simpler
}

pub fn show(expr: Expr) -> Text { print(expr.readable(Set<Text>.of(["fn", "let", "in"])).tree) }

fn print(expr: Expr) -> Text {
  match expr {
    :variable(variable) => "{variable}"
    :number(value) => "{value}"
    :add(left, right) => "({print(left)} + {print(right)})"
    :call(callee, arguments) => "{print(callee)}({print_all(arguments)})"
    :function(pattern, body) => "(fn {pattern.hints.join(", ")} => {print(body)})"
    :let_in(pattern, values, body) =>
      "(let {pattern.hints.join(", ")} = {print_all(values)} in {print(body)})"
  }
}

fn print_all(exprs: [Expr]) -> Text { exprs.map(expr => print(expr)).join(", ") }
