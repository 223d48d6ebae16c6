import ./samples { Piece }

test "any message's bulk counts all its links, and is within the worst for its size" (
  pieces: List<Piece>,
) {
  content = samples.put_together(pieces)
  opened = letter.open(content)
  (bulk, worst) = (Bulk.of(opened), Bulk.at_worst(content.size))
  expect bulk.text_size <= worst.text_size and bulk.part_count <= worst.part_count
  expect bulk.link_count <= worst.link_count
  if not opened.problem_names().has("header_too_long") {
    expect opened.links().size <= bulk.link_count
  }
}
