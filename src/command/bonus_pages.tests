// The printed bonus patterns of the seeds that the tests use. They depend only on the seed.

pub const seed_2 = """
    5, 8, 13, 21, 34, 55, 88
       It looks like this: Add up the last two terms.
       That works for 6 terms. But the next is 88, not 89!
       The real rule: The third differences go up by 1 each time.
    1, 1, 2, 6, 24, 76, 191
       It looks like this: Multiply by 1, then by 2, then by 3, and so on.
       That works for 5 terms. But the next is 76, not 120!
       The real rule: The third differences go up by 9 each time.
    9, 18, 27, 36, 45, 72, 63, 144
       It looks like this: Each time, add 9.
       That works for 5 terms. But the next is 72, not 54!
       The real rule: Two strands take turns. In the first, add 18. In the second, multiply by 2.
    2, 4, 8, 16, 32, 28, 128, 40
       It looks like this: Each time, multiply by 2.
       That works for 5 terms. But the next is 28, not 64!
       The real rule: Two strands take turns. In the first, multiply by 4. In the second, add 12.
  """

pub const seed_5 = """
    2, 3, 6, 11, 20, 37, 68, 121
       It looks like this: Add up the last three terms.
       That works for 7 terms. But the next is 121, not 125!
       The real rule: The third differences go up by 2 each time.
    5, 10, 15, 25, 40, 55, 60
       It looks like this: Add up the last two terms.
       That works for 5 terms. But the next is 55, not 65!
       The real rule: The third differences go down by 5 each time.
    1, 2, 4, 8, 16, 14, 64, 20
       It looks like this: Each time, multiply by 2.
       That works for 5 terms. But the next is 14, not 32!
       The real rule: Two strands take turns. In the first, multiply by 4. In the second, add 6.
    8, 16, 24, 32, 40, 64, 56, 128
       It looks like this: Each time, add 8.
       That works for 5 terms. But the next is 64, not 48!
       The real rule: Two strands take turns. In the first, add 16. In the second, multiply by 2.
  """

pub const seed_7 = """
    8, 11, 19, 30, 49, 88, 166
       It looks like this: Add up the last two terms.
       That works for 5 terms. But the next is 88, not 79!
       The real rule: The third differences go up by 7 each time.
    2, 4, 8, 16, 32, 28, 128, 40
       It looks like this: Each time, multiply by 2.
       That works for 5 terms. But the next is 28, not 64!
       The real rule: Two strands take turns. In the first, multiply by 4. In the second, add 12.
    5, 10, 15, 20, 25, 40, 35, 80
       It looks like this: Each time, add 5.
       That works for 5 terms. But the next is 40, not 30!
       The real rule: Two strands take turns. In the first, add 10. In the second, multiply by 2.
    1, 1, 2, 6, 24, 76, 191
       It looks like this: Multiply by 1, then by 2, then by 3, and so on.
       That works for 5 terms. But the next is 76, not 120!
       The real rule: The third differences go up by 9 each time.
  """

pub const seed_11 = """
    3, 6, 12, 24, 48, 42, 192, 60
       It looks like this: Each time, multiply by 2.
       That works for 5 terms. But the next is 42, not 96!
       The real rule: Two strands take turns. In the first, multiply by 4. In the second, add 18.
    6, 7, 13, 20, 33, 66, 142
       It looks like this: Add up the last two terms.
       That works for 5 terms. But the next is 66, not 53!
       The real rule: The third differences go up by 9 each time.
    5, 10, 15, 20, 25, 40, 35, 80
       It looks like this: Each time, add 5.
       That works for 5 terms. But the next is 40, not 30!
       The real rule: Two strands take turns. In the first, add 10. In the second, multiply by 2.
    1, 1, 2, 6, 24, 76, 191
       It looks like this: Multiply by 1, then by 2, then by 3, and so on.
       That works for 5 terms. But the next is 76, not 120!
       The real rule: The third differences go up by 9 each time.
  """

pub const seed_2436 = """
    2, 3, 6, 11, 20, 37, 68, 121
       It looks like this: Add up the last three terms.
       That works for 7 terms. But the next is 121, not 125!
       The real rule: The third differences go up by 2 each time.
    2, 1, 3, 4, 7, 22, 66
       It looks like this: Add up the last two terms.
       That works for 5 terms. But the next is 22, not 11!
       The real rule: The third differences go up by 7 each time.
    3, 6, 12, 24, 48, 42, 192, 60
       It looks like this: Each time, multiply by 2.
       That works for 5 terms. But the next is 42, not 96!
       The real rule: Two strands take turns. In the first, multiply by 4. In the second, add 18.
    3, 9, 18, 33, 57, 93
       It looks like this: Add up the last two terms, then add 6.
       That works for 5 terms. But the next is 93, not 96!
       The real rule: The second differences go up by 3 each time.
  """
