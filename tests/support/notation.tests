// A tree for the tests, whose nodes can have any arrangement of children and binders, and a
// notation for it.
//
//   x   x#3   ^1.0         a written name, a fresh name and a position
//   x@7                    a variable whose node also holds its line, which is otherwise 0
//   call(f a)              a node with two children
//   let(a [x y: b c])      a binder of x and y, whose scope is b and c but not a

import binders { Name, Pattern, Position, Syntax, Variable, Visitor }

pub type Term = variable(Variable, Size) | node(Text, List<Part>)
pub type Part = child(Term) | scope(Pattern, List<Part>)

pub Term is Syntax {
  fn as_variable(self) -> Variable? {
    if self is :variable(variable, _) { variable } else { none }
  }

  fn from_variable(take variable: Variable) -> Term { :variable(variable, 0) }

  fn set_variable(edit self, take variable: Variable) {
    if edit self is :variable(current, _) { current = variable }
  }

  fn map_children(edit self, edit visitor: any Visitor<Term>) {
    if edit self is :node(_, parts) { visit_parts(edit parts, edit visitor) }
  }

  // This only compares labels, so that the tests show that the package compares the rest.
  fn same_node(self, other: Term) -> Bool { label_of(self) == label_of(other) }
}

fn label_of(term: Term) -> Str {
  if term is :node(label, _) { label } else { "" }
}

fn visit_parts(edit parts: List<Part>, edit visitor: any Visitor<Term>) {
  for edit item in parts {
    match edit item {
      :child(inner) => visitor.child(edit inner)
      :scope(pattern, inner) => {
        visitor.enter(edit pattern)
        visit_parts(edit inner, edit visitor)
        visitor.leave()
      }
    }
  }
}

Term is Shown {
  fn text(self) -> Text {
    match self {
      :variable(variable, 0) => "{variable}"
      :variable(variable, line) => "{variable}@{line}"
      :node(label, parts) => "{label}({parts_text(parts)})"
    }
  }
}

fn parts_text(parts: [Part]) -> Text {
  parts
    .map(item => match item {
      :child(inner) => "{inner}"
      :scope(pattern, inner) => "[{pattern.hints.join(" ")}: {parts_text(inner)}]"
    })
    .join(" ")
}

// Reads a term just as it's written. It binds nothing, so every name in it is free.
pub fn parse(text: Str) -> Term {
  var spaced: Text = text
  for mark in ["(", ")", "[", "]", ":"] { spaced = spaced.replace(mark, " {mark} ") }

  var tokens: List<Text> = spaced.words().map(word => copy word)
  tokens.reverse()
  [:child(whole)] = parse_parts(edit tokens) else panic("expected one term")
  whole
}

// Reads up to a closing bracket. The next token is the last in the list.
fn parse_parts(edit tokens: List<Text>) -> List<Part> {
  var parts = List<Part>()
  while tokens.pop() is some(token) and token != ")" and token != "]" {
    if token == "[" {
      var hints = List<Text>()
      while tokens.pop() is some(hint) and hint != ":" { hints.push(hint) }
      parts.push(:scope(Pattern { hints }, parse_parts(edit tokens)))
    } else if tokens.last() == "(" {
      _ = tokens.pop()
      parts.push(:child(:node(token, parse_parts(edit tokens))))
    } else {
      (variable, line) = token.cut('@')
      parts.push(:child(:variable(parse_variable(variable), number(line else "0"))))
    }
  }

  parts
}

fn parse_variable(token: Str) -> Variable {
  position = token.strip_prefix("^") else return :free(parse_name(token))
  (depth, index) = position.cut('.')
  :bound(Position { depth: number(depth), index: number(index else "0") })
}

fn parse_name(token: Str) -> Name {
  (spelling, serial) = token.cut('#')
  Name { spelling, serial: number(serial else "0") }
}

// Writes a term that has `inner` under this many binders.
pub fn nested(depth: Size, inner: Str) -> Text {
  "f({"[y: ".repeat(depth)}{inner}{"]".repeat(depth)})"
}

// Reads names that are separated by spaces.
pub fn names(text: Str) -> List<Name> { text.words().map(word => parse_name(word)) }

fn number(digits: Str) -> Size { Size(digits.to_int() else panic("expected a number")) }

test "the notation prints as it's read" {
  text = "let(x#2 [x y: ^0.1@4 f() [: z@5]] ^3.0)"
  expect "{parse(text)}" == text
}
