// These tests call the real Python.
import ./samples { span }

const nine_to_five = span(540, 480)

test "the estimate matches a published Erlang C example" {
  // 100 calls of 3 minutes in half an hour need 14 agents to answer 80% in 20 seconds.
  expect OldModule.agents_needed(50.0, 180.0) == 14
  expect OldModule.agents_needed(0.0, 180.0) == 0
  expect OldModule.agents_needed(1e300, 180.0) fails glue.LibraryError { .. }
}

test "breaks are at fixed offsets" {
  expect OldModule.fixed_breaks(nine_to_five, []) == [span(660, 15), span(780, 30), span(915, 15)]
  expect OldModule.fixed_breaks(span(540, 120), []).is_empty()
}

test "a pin replaces a break of its length, and another that it covers moves aside" {
  expect OldModule.fixed_breaks(nine_to_five, [span(660, 30)])
    == [span(645, 15), span(660, 30), span(915, 15)]
}

test "a pin that has no break's length comes out of the nearest breaks" {
  expect OldModule.fixed_breaks(nine_to_five, [span(840, 45)]) == [span(660, 15), span(840, 45)]
  expect OldModule.fixed_breaks(nine_to_five, [span(840, 61)]) fails glue.LibraryError { .. }
}
