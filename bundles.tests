import ./helpers { design_of, drawn_rows, plan_for, red, stock_of, supplies, wall, white }

test "blocked seats get no cards and need none, and a row of them has an empty bundle" {
  plan = plan_for(design_of(["WW", "Ww"]), wall(2, 2, blocked: [0, 1, 2]), stock_of(w: 1))
  expect drawn_rows(plan, 2) == ["--", "-w"]
  expect plan.bundles == Map.of_pairs([("0", [0, 0]), ("1", [0, 1])])
}

test "a row's seats needn't be listed together" {
  var stand = wall(3, 1)
  stand.seats[1].row = "other"
  expect plan_for(design_of(["wbw"]), stand, stock_of(b: 9, w: 9)).bundles
    == Map.of_pairs([("0", [0, 2]), ("other", [1, 0])])
}

test "a color that's listed twice has two counts in a bundle" {
  stock = supplies([(red, 1), (white, 3), (red, 2)])
  plan = plan_for(design_of(["rrr"], backdrop: white), wall(3, 1), stock)
  expect plan.bundles["0"] == [1, 0, 2]
}
