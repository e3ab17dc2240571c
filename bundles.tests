import ./helpers { design_of, drawn_rows, plan_for, stock_of, wall }

test "blocked seats get no cards and need none, and a row of them has an empty bundle" {
  plan = plan_for(design_of(["WW", "Ww"]), wall(2, 2, blocked: [0, 1, 2]), stock_of(w: 1))
  expect drawn_rows(plan, 2) == ["--", "-w"]
  expect plan.bundles == Map.of_pairs([("0", [0, 0]), ("1", [0, 1])])
}

test "a row's seats needn't be listed together" {
  var stand = wall(3, 1)
  stand.seats[1].row = "other"
  expect plan_for(design_of(["wbw"]), stand, stock_of(b: 9, w: 9)).bundles
    == Map.of_pairs([("0", [0, 2]), ("other", [1, 0])])
}
