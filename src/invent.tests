import ./parser

type Few = Int where 1 <= it <= 10

test "an invented scenario can be run, and the same seed gives the same one" (
  seed: Int,
  boats: Few,
  days: Few,
) {
  text = scenario_text(seed, boats, days)
  story = parser.parse(text)
  expect story.crews.size == boats and story.bulletins.size == 2 * days
  expect scenario_text(seed, boats, days) == text
}

test "the longest season fits the clock" {
  expect parser.parse(scenario_text(1, 1, 9999)).bulletins.size == 19_998
}
