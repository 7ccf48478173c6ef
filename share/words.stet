// Pieces of sentences that the server and the page both write.

// As in "Ana, Ben and Cy".
pub fn list(names: [Text]) -> Text {
  last = names.last() else return ""
  if names.size == 1 { return last }
  "{names[..names.size - 1].join(", ")} and {last}"
}

pub fn slip(days_late: Int) -> Text {
  if days_late == 0 { return "on time" }
  "{days_late.abs().with_noun("day", "days")} {if days_late > 0 { "late" } else { "early" }}"
}

expect slip(-1) == "1 day early" and slip(0) == "on time" and slip(2) == "2 days late"
expect list([]) == ""
expect list(["Ana"]) == "Ana"
expect list(["Ana", "Ben", "Cy"]) == "Ana, Ben and Cy"
