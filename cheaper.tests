fn grouping_by(rule: Size, saving: Int) -> List<Bundle> {
  [Bundle { rule, times: 1, picks: [], saving }]
}

// The rule of the grouping that's kept, when one by rule 1 is offered against one by rule 0.
fn winner(old_saving: Int, new_saving: Int, on_tie: Tie) -> Size {
  var kept = grouping_by(0, old_saving)
  expect keep_cheaper(edit kept, grouping_by(1, new_saving), on_tie) == new_saving
  kept[0].rule
}

test "the grouping that saves more is kept" {
  on_tie = each(Tie.all)
  expect winner(5, 4, on_tie) == 0 and winner(5, 6, on_tie) == 1
}

test "a tie goes as the caller says" {
  expect winner(5, 5, :keep_old) == 0 and winner(5, 5, :take_new) == 1
}
