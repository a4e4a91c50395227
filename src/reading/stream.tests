import system { FakeStdin }

test "a read that fails partway isn't taken for the end of the manuscript"
    with Stdin = FakeStdin.new("") {
  Stdin.read_into.answer_next(:ok(100))
  Stdin.read_into.answer_next(:failed(:denied))
  expect read_stream(io.stdin(), each(false, true)) fails io.Error { reason: :denied, .. }
}
