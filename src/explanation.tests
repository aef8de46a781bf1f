import ./examples { drilled }

test "it names each crossing, and adds back what was counted too often" {
  block = drilled(5, [(:top, 1, 3), (:front, 1, 3), (:front, 3, 3), (:left, 3, 1)])
  expect Explanation.of(block) == Explanation {
    heading: "Where simple subtraction counts a cube twice",
    simple: [
      "The block had 5 × 5 × 5 = 125 cubes, and each of the 4 tunnels is 5 cubes long.",
      "Simple subtraction gives 125 − 4 × 5 = 105.",
      "But crossing tunnels share a cube, which can only be removed once. "
        + "These were subtracted too often:",
    ],
    crossings: [
      "Layer 2, row 2, column 4: twice, by A and B. Add back 1.",
      "Layer 4, row 2, column 4: 3 times, by A, C and D. Add back 2.",
    ],
    conclusion: "So 105 + 3 = 108 cubes remain.",
  }
}

test "one crossing is spoken of as one" {
  expect Explanation.of(drilled(5, [(:top, 1, 3), (:front, 1, 3)])).simple[2]
    .contains("This one was")
}

test "with no crossing, it says why nothing is added back" {
  explanation = Explanation.of(drilled(5, [(:top, 1, 1), (:front, 1, 3), (:left, 3, 3)]))
  expect explanation.heading == "Why simple subtraction works here"
  expect explanation.simple[1..] == ["Simple subtraction gives 125 − 3 × 5 = 110."]
  expect explanation.crossings.is_empty()
  expect explanation.conclusion.contains("no tunnels cross in this block.")
  expect explanation.conclusion.ends_with("So 110 cubes remain.")
}
