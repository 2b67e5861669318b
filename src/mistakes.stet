// What can be wrong with a tree's own functions. `check_tree` fails with these, and the other calls
// panic in the same words at those that they notice.

part of binders

// What `check_tree` can find wrong with a tree's functions.
pub type Mistake =
  | child_twice
  | pattern_twice
  | child_change_dropped
  | pattern_change_dropped
  // What a node hands over, or in which order, changes from one call to the next.
  | unsteady
  | wrong_from_variable
  | wrong_set_variable
  | variable_has_child
  | left_too_many
  | left_too_few

Mistake is Shown {
  fn text(self) -> Text {
    match self {
      :child_twice => "map_children handed over a child twice"
      :pattern_twice => "map_children handed over a pattern twice"
      :child_change_dropped => "map_children dropped a change to a child"
      :pattern_change_dropped => "map_children dropped a change to a pattern"
      :unsteady => "map_children changed what it hands over between two calls, as it does if it "
        + "reorders its children, or hands over a child and also a part of that child"
      :wrong_from_variable => "as_variable didn't return what from_variable was given"
      :wrong_set_variable => "as_variable didn't return what set_variable was given"
      :variable_has_child => variable_has_child
      :left_too_many => left_too_many
      :left_too_few => left_too_few
    }
  }
}

const left_too_many = "map_children left a binder that it hadn't entered"
const left_too_few = "map_children didn't leave a binder that it entered"
const variable_has_child = "map_children reported a child or a binder for a variable"

// Only `check_tree` can tell these two mistakes apart.
const pattern_not_kept = "map_children handed over a pattern twice, or dropped a change to it"
