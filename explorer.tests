test "any list reads back as the same problems and recipes" (
  entries: List<(Problem, List<List<Text>>)>,
) {
  recipes = Map.of_pairs(entries)
  text = "{ProblemList.of(recipes)}"
  list = ProblemList.parse(text)
  expect "{list}" == text and list.recipes.size == recipes.size
  for problem, given in recipes { expect list.recipes[problem] == Set.of(given).keys() }
}
