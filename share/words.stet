// Pieces of sentences that the server and the page both write.

// As in "Ana, Ben and Cy".
pub fn list(names: [Text]) -> Text {
  last = names.last() else return ""
  if names.size == 1 { return last }
  "{names[..names.size - 1].join(", ")} and {last}"
}

expect list([]) == ""
expect list(["Ana"]) == "Ana"
expect list(["Ana", "Ben", "Cy"]) == "Ana, Ben and Cy"
