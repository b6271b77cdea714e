import ./card { Held }
import ./samples { center_of, span }

// The old module gives this shift 15, 30 and 15 minutes, less what's pinned.
fn left_at_noon(pinned: Str, breaks: [Span], notice: Int = 0) -> Remainder? {
  member = center_of(["Mona,Arabic,9:00,17:00,{pinned},"], []).members[0]
  Remainder.of(Member { ..member, held: Held { breaks, now: 720, notice } })
}

test "taken minutes come off the front, even those of a break that's under way" {
  expect left_at_noon("", [span(719, 20), span(780, 30)])
    == Remainder { fixed: [span(719, 20)], lengths: [25, 15], earliest: 720 }
  expect left_at_noon("", [span(720, 20)])?.lengths == [15, 30, 15]
  expect left_at_noon("", [span(600, 60)])?.lengths == []
  expect left_at_noon("", [span(600, 61)]) is none
}

test "a break's minutes come off the front if it starts during the notice, but not just as it ends" {
  breaks = [span(600, 15), span(730, 20), span(900, 15)]
  expect left_at_noon("", breaks, notice: 11)
    == Remainder { fixed: [span(600, 15), span(730, 20)], lengths: [10, 15], earliest: 731 }
  expect left_at_noon("", breaks, notice: 10)
    == Remainder { fixed: [span(600, 15)], lengths: [30, 15], earliest: 730 }
}

test "a pinned break's minutes don't come off again when it's taken" {
  breaks: List<Span> = each([span(570, 5), span(600, 15)], [span(570, 5)])
  expect left_at_noon("10:00-10:15", breaks)
    == Remainder { fixed: [span(570, 5), span(600, 15)], lengths: [25, 15], earliest: 720 }
}

test "a taken break may touch a pinned one, but not overlap it" {
  expect left_at_noon("10:00-10:15", [span(each(585, 615), 15)]) is not none
  expect left_at_noon("10:00-10:15", [span(each(586, 614), 15)]) is none
}
