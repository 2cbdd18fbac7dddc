import ../share/years { span }

// Makes a Dating that no series of changes need have led to.
pub fn forged(approved: Death, proposal: Proposal?, revision: Int) -> Dating {
  Dating { approved, proposal, revision }
}

fn fifties_with_proposal(death: Span) -> Dating {
  Dating { approved: span(1950, 1959) }.with_proposal(Proposal { death, author_id: "cas" })
}

test "a narrower range counts only once it's approved" {
  dating = fifties_with_proposal(span(1952, 1953))
  expect dating.possible() == span(1950, 1959)
  expect dating.with_approval().possible() == span(1952, 1953)
}

test "a later death counts at once, until it's sent back" {
  dating = fifties_with_proposal(span(1970, 1975))
  expect dating.possible() == span(1950, 1975)
  expect dating.without_proposal(was_sent_back: true).possible() == span(1950, 1959)
}

test "a new maker's first range leaves their death unknown while it waits" {
  dating = Dating {}.with_proposal(Proposal { death: span(1669, 1669), author_id: "cas" })
  expect dating.possible() == span(none, none)
}
