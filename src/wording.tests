test "each kind of rule is put in words" {
  expect describe(:repeat(:plus(-3))) == "Each time, subtract 3."
  expect describe(:alternate(:plus(3), :times(2))) == "Take turns: add 3, then multiply by 2."
  expect describe(:strands(:times(2), :plus(-5)))
    == "Two strands take turns. In the first, multiply by 2. In the second, subtract 5."
  expect describe(:differences(2, 3)) == "The differences go up by 3 each time."
  expect describe(:differences(3, 0)) == "The second differences stay the same."
  expect describe(:differences(4, -7)) == "The third differences go down by 7 each time."
  expect describe(:growing_factor(2)) == "Multiply by 2, then by 3, then by 4, and so on."
  expect describe(:multiply_add(-2, 9)) == "Each time, multiply by −2, then add 9."
  expect describe(:sum_of_two(0)) == "Add up the last two terms."
  expect describe(:sum_of_two(-1)) == "Add up the last two terms, then subtract 1."
  expect describe(:sum_of_three) == "Add up the last three terms."
  expect describe(:weighted_sum(1, 2)) == "Add twice the last term to the one before it."
  expect describe(:weighted_sum(3, 1)) == "Add the last term to 3 times the one before it."
}
