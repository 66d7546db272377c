test "words are found where they overlap or nest, and one past the limit isn't looked for" {
  (long, longer) = ("x".repeat(most_bytes - 20), "y".repeat(20))
  keywords = Keywords.new(["refund", "fun", "", "under", "fun", long, longer, "funny"])
  found = keywords.find_in("refunder {longer}")

  expect ["refund", "fun", "under", ""].all(word => found.has(word) == some(true))
  expect found.has(long) == some(false) and found.has("funny") == some(false)
  expect found.has(longer) is none and found.has("fund") is none
}
