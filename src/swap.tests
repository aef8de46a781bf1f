test "a swap is a problem's number and any puzzle's seed" (problem: Size, seed: u64) {
  expect Swap.parse("{problem}:{seed}") == Swap { problem, seed }
}

test "the largest seed is read, and so are leading zeros, however many" {
  zeros = "0".repeat(each(0, 1, 40))
  expect Swap.parse("{zeros}1:{zeros}0") == Swap { problem: 1, seed: 0 }
  expect Swap.parse("{zeros}30:{zeros}18446744073709551615")
    == Swap { problem: 30, seed: u64.max_value() }
}

test "a swap has a colon, and no spaces" {
  expect Swap.parse(each("", "6", "6=4", " 6:4", "6 :4", "6: 4", "6:4 ")) fails :not_a_pair
}

test "both numbers are in digits, with no sign" {
  wrong = each("", "-1", "-0", "+1", "1.0", "1_0", "0x1", "1\n", "٤", "18446744073709551616")
  expect Swap.parse("{wrong}:4") fails :bad_problem
  expect Swap.parse("6:{wrong}") fails :bad_seed
}

test "only one swap is taken" { expect Swap.parse(each("6:4:1", "6:4,5:3")) fails :bad_seed }

test "any text is read or refused" (text: Text) {
  _ = Swap.parse(text) catch _ { return }
}
