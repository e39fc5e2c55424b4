import ../rules/records { Name }

test "any name is offered once it's typed in full, however short the list" (
  name: Name,
  others: List<(Name, Text)>,
) {
  names = others.map(((before, after)) => "{before}{name}{after}") + ["{name}"]
  expect shortlist(names, name, 1) == ["{name}"]
}
