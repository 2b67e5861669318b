// Locally nameless variable binding for a syntax tree of your own design.
//
// A bound variable is stored as a position and a free one as a name, so no binder can capture a
// free variable by accident. Give your tree a line for Syntax, and it has this package's methods.

pub module

import bytes { Bytes }
import json { Json }

import ./src/spellings

part src/nodes, src/mistakes, src/walk
part src/queries, src/supply, src/binding, src/substitution, src/equality
part src/named, src/readable, src/checking
part src/shells, src/unpacked, src/rules, src/matching, src/rewriting, src/inheriting
part src/claims/terms, src/claims/printing, src/claims/holes
part src/claims/sample, src/claims/sample_calls, src/claims/laws
part proofs/terms, proofs/printing, proofs/holes

// The name of a free variable. Its serial is 0 if a person wrote it, and otherwise tells it apart
// from other names that have the same spelling.
pub data Name { spelling: Text, serial: Size = 0 }

// Where a bound variable was introduced. `depth` counts the binders between the variable and its
// own, so it's 0 for the nearest. `index` is its place in that binder's pattern.
pub data Position { depth: Size, index: Size }

pub type Variable = free(Name) | bound(Position)

// The variables that one binder introduces, in order. Their spellings are only hints for printing.
pub data Pattern { hints: List<Text> }

// Why an operation refused a term.
pub type BindingError =
  // A name that was given to `open` is already free in the body, so closing would capture it.
  | not_fresh(Name)
  // A name was given to `open` twice, so two variables would become one.
  | repeated(Name)
  // The body uses the variable at this index of its pattern, and nothing was given for it.
  | missing(Size)
  // This position has no binder in the term, or no place in its binder's pattern.
  | unbound(Position)
  // The respelling function offered one spelling twice for this hint, before any that was usable.
  | repeated_offer(Text)

// What this package needs to know about your tree.
pub trait Syntax: Owned + Copy {
  // Returns the variable that this node is, if it's one. A variable has no children, and an
  // operation panics if `map_children` reports one.
  as_variable(self) -> Variable? uses nothing

  // Builds the node for a variable.
  from_variable(take variable: Variable) -> Self uses nothing

  // Changes which variable this node is, and keeps all else that it holds, such as a type or a
  // source line. There's no default, since one that used `from_variable` would lose those.
  set_variable(edit self, take variable: Variable) uses nothing

  // Hands each of this node's children and patterns to the visitor, which may change them. Hand
  // over each exactly once, in an order that depends only on the node's shape. `check_tree` tests
  // that. README.md says which children and hints a node has to accept.
  map_children(edit self, edit visitor: any Visitor<Self>) uses nothing

  // Compares two nodes apart from their children. Both come with placeholders for their children
  // and hints, so `self == other` will do unless there's more to ignore. The placeholders are
  // numbered in the order of `map_children`, so be sure to compare any that you keep in a Map.
  same_node(self, other: Self) -> Bool uses nothing

  // Leave this out. It lets the package's proofs recognize the tree that they're about.
  spec as_sample(self) -> Sample? { none }
}

// How `map_children` reports a node's children, and which of them lie under a binder.
pub trait Visitor<T> {
  // Visits a child, which lies under every binder that has been entered and not yet left.
  child(edit self, edit term: T) uses nothing

  // Starts the scope of a binder. A node may have several, side by side or one inside another.
  enter(edit self, edit pattern: Pattern) uses nothing

  // Ends the scope of the latest binder. A node has to leave each binder that it enters.
  leave(edit self) uses nothing
}

// Visits a binder whose scope is a single child. If it has several, don't call this for each, which
// would hand over the pattern twice. Put them all between one `enter` and its `leave`.
pub fn Visitor.under(edit self, edit pattern: Pattern, edit body: T) {
  @enter(edit pattern)
  @child(edit body)
  @leave()
}

// Makes a name as a person wrote it. All those with one spelling are the same name.
pub fn Name.new(take spelling: Text) -> Name { Name { spelling } }

// Makes the pattern for a binder of these names, with their spellings as its hints.
pub fn Pattern.of(names: [Name]) -> Pattern { Pattern { hints: names.map(name => name.spelling) } }

// Without these, a tree that holds variables couldn't be saved.
Name is Json, Bytes
Position is Json, Bytes
Variable is Json, Bytes

Name is Shown {
  fn text(self) -> Text {
    if @serial == 0 { @spelling } else { "{@spelling}#{@serial}" }
  }
}

Position is Shown {
  fn text(self) -> Text { "^{@depth}.{@index}" }
}

Variable is Shown {
  fn text(self) -> Text {
    match self {
      :free(name) => "{name}"
      :bound(position) => "{position}"
    }
  }
}

BindingError is Shown {
  fn text(self) -> Text {
    match self {
      :not_fresh(name) => "can't open a binder with {name}, which is already free in its body"
      :repeated(name) => "can't open a binder with {name} for two of its variables"
      :missing(index) => "nothing was given for the binder's variable at index {index}"
      :unbound(position) => "the term has no binder for the variable at {position}"
      :repeated_offer(hint) =>
        "can't respell \"{hint}\": the function offered one spelling twice before a usable one"
    }
  }
}
