// What the museum knows of when a maker died, and how that changes.
import server/store
import ../share/years { Death, Span }

// A range that waits for the officer. Its source is in the history.
pub type Proposal { pub readonly death: Span, pub readonly author_id: Text }
  claim @death.has_four_digits()

pub Proposal is store.Row

pub fn Proposal.new(death: Death, author_id: Str) -> Proposal { Proposal { death, author_id } }

pub type Dating {
  pub readonly approved: Span = Span {},
  pub readonly proposal: Proposal? = none,
  pub readonly was_sent_back: Bool = false,

  // This goes up with each change, so a range that's changed and changed back isn't the same one.
  pub readonly revision: Int = 0,
}
  claim @approved.has_four_digits()

pub Dating is store.Row

// Nothing is known of a new maker.
pub fn Dating.new() -> Dating { Dating {} }

// The death years that the calendar goes by. While a proposal waits, nobody has decided whether it
// or the approved range is right, so both count.
pub fn Dating.possible(self) -> Death {
  claim never panics
  claim @approved.is_within(result)
  claim if @proposal is some(waiting) {
    waiting.death.is_within(result)
  } else {
    result == @approved
  }

  @approved.joined(@proposal?.death else @approved)
}

pub fn Dating.with_proposal(self, proposal: Proposal) -> Dating {
  claim result.approved == @approved and result.proposal == proposal
  claim if proposal.death.is_within(@possible()) { result.possible().is_within(@possible()) }

  Dating { approved: @approved, proposal, revision: @revision + 1 }
}

pub fn Dating.with_approval(self) -> Dating {
  claim if @proposal is some(waiting) { result.possible() == waiting.death }
  claim result.possible().is_within(@possible())

  Dating { approved: @proposal?.death else @approved, revision: @revision + 1 }
}

pub fn Dating.without_proposal(self, was_sent_back: Bool) -> Dating {
  claim result.possible() == @approved

  Dating { approved: @approved, was_sent_back, revision: @revision + 1 }
}
