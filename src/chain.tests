// Follows a chain until it's stopped, and returns its length and the rules that were named.
fn follow(rule_at: fn(Int) -> Int) -> (Int, List<RuleId>) {
  var chain = Chain()
  loop {
    match chain.followed_by(RuleId(rule_at(chain.length))) {
      :allowed(longer) => chain = longer
      :stopped(circle) => return (chain.length, circle)
    }
  }
}

test "a rule that sets itself off is named" { expect follow(_ => 7) == (1_050, [7]) }

test "the rules that only led into a circle aren't named" {
  expect follow(run => if run < 1_005 { 100 + run % 10 } else { run % 2 }) == (1_105, [1, 0])
}

test "the widest circle is named in full" {
  (length, circle) = follow(run => run % 200)
  expect length == 2_000 and circle.size == 200
}

test "a rule that went round often before the loop began is judged afresh" {
  expect follow(run => if run < 900 or 1_000 <= run < 1_049 { 5 } else { run % 2 })
    == (1_149, [1, 0])
}

test "after 2,000 runs, a rule gets just one" {
  expect follow(run => if run < 2_000 { run % 100 } else { 100 + run % 100 }).0 == 2_100
}
