// A generic operation is only proved for Sample if something calls it on one, and otherwise its
// claim would be about nothing. These call the operations that aren't the subject of a law.

part of binders

fn sample_has_free(term: Sample, name: Name) -> Bool {
  claim result == term.meaning().refers_to(:free(name))

  term.has_free(name)
}

fn sample_is_locally_closed(term: Sample) -> Bool {
  claim result == term.is_scoped([])

  term.is_locally_closed()
}

fn sample_is_alpha_equal(a: Sample, b: Sample) -> Bool {
  claim result == a.is_like(b)

  a.is_alpha_equal(b)
}

fn sample_bind_names(tree: Sample, wildcard: Text?) -> Sample {
  claim tree.binds_to(result, [], wildcard)

  tree.bind_names(wildcard)
}

// Sample's functions are right, so the check has nothing to report.
fn sample_check_tree(term: Sample) fails Mistake {
  claim succeeds

  term.check_tree()
}

fn sample_rule(left: Sample, right: Sample, holes: [Hole], given: Map<Text, Sample>) -> Rule<Sample>
    fails RuleError {
  claim if succeeds {
    are_declared_once(holes) and every hole in holes { left.meaning().refers_to(:free(hole.name)) }
  }

  Rule.new(left, right, holes, given)
}

fn sample_match_rule(edit term: Sample, rule: Rule<Sample>) -> Map<Name, Sample>? {
  claim term == old term

  term.match_rule(rule)
}

fn sample_rewrite(term: Sample, rules: [Rule<Sample>], limit: Size) -> Rewritten<Sample> {
  claim result.steps <= limit and (result.is_finished or result.steps == limit)

  term.rewrite(rules, limit)
}
