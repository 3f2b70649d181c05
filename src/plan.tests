import ./fixtures { daily, paper, sample_plan, sample_route }

test "clearances are put after their prerequisites, whatever order they come in" {
  plan = Plan(sample_route(), [
    paper(:escort, "escort", "a", needs: "permit"),
    paper(:permit, "permit", "a b c d", needs: "survey"),
    paper(:survey, "survey", "a"),
  ])
  expect plan.clearances.map(each => each.name) == ["survey", "permit", "escort"]
  expect plan.clearances[2].prerequisites == [1]

  // Leg b needs the survey of leg a, because its permit does.
  expect plan.needed_on(1) == [true, true, false]
}

test "each leg and each prerequisite is kept" {
  plan = Plan(sample_route(), [
    paper(:escort, "escort", "d b", needs: "permit survey"),
    paper(:permit, "permit", "a b c d"),
    paper(:survey, "survey", "a"),
  ])
  escort = plan.clearances[2]
  expect escort.legs == [3, 1]
  expect escort.prerequisites.map(id => plan.clearances[id].name) == ["permit", "survey"]
}

test "an order that already works is kept" {
  expect sample_plan().clearances.map(each => each.name) == ["survey", "permit", "escort", "notice"]
}

test "a plan that can't be followed is refused" {
  road = sample_route()
  all = paper(:permit, "all", "a b c d")
  expect Plan(road, [all, all]) fails :repeated_clearance("all")
  expect Plan(road, [all, paper(:survey, "s", "e")]) fails :unknown_leg("s", "e")
  expect Plan(road, [all, paper(:survey, "s", "a", needs: "t")]) fails :unknown_prerequisite(
    "s",
    "t",
  )
  expect Plan(road, [all, paper(:survey, "s", "a", needs: "s")]) fails :circular(["s"])
  expect Plan(road, [
    paper(:survey, "s", "a", needs: "t"),
    paper(:survey, "t", "a", needs: "s"),
  ]) fails :circular(["s", "t"])
  expect Plan(road, [paper(:permit, "most", "a b d")]) fails :leg_without_paperwork("c")
}

fn with_hours(kind: Kind) -> Plan {
  Plan(sample_route(), [Requirement { ..paper(kind, "all", "a b c d"), hours: daily(0, 24) }])
}

test "only a permit or an escort may have hours" {
  expect with_hours(each(:permit, :escort)).clearances[0].hours == daily(0, 24)
  expect with_hours(each(:survey, :notice)) fails :misplaced_hours("all")
}
