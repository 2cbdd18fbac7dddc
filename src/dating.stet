// What the museum knows of when a maker died, and how that changes.
import ../share/years { Span }

// A range that waits for the officer. Its source is in the history.
pub data Proposal { death: Span, author_id: Text }

pub data Dating {
  approved: Span = Span {},
  proposal: Proposal? = none,
  was_sent_back: Bool = false,

  // This goes up with each change, so a range that's changed and changed back isn't the same one.
  revision: Int = 0,
}

// The death years that the calendar goes by. While a proposal waits, nobody has decided whether it
// or the approved range is right, so both count.
pub fn Dating.possible(self) -> Span {
  claim @approved.is_within(result)
  claim if @proposal is some(waiting) {
    waiting.death.is_within(result)
  } else {
    result == @approved
  }

  @approved.joined(@proposal?.death else @approved)
}

pub fn Dating.with_proposal(self, proposal: Proposal) -> Dating {
  claim result.approved == @approved
  claim if proposal.death.is_within(@possible()) { result.possible().is_within(@possible()) }

  Dating { approved: @approved, proposal, revision: @revision + 1 }
}

pub fn Dating.with_approval(self) -> Dating {
  claim if @proposal is some(waiting) { result.possible() == waiting.death }
  claim result.possible().is_within(@possible())

  Dating { approved: @proposal?.death else @approved, revision: @revision + 1 }
}

pub fn Dating.without_proposal(self, was_sent_back: Bool) -> Dating {
  claim result.possible() == @approved

  Dating { approved: @approved, was_sent_back, revision: @revision + 1 }
}
