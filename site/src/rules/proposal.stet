// The answer of a replan or a cover, which isn't saved yet.
import ./club { Club }

pub type Proposal { pub readonly before: Club, pub readonly after: Club }
  claim @after.fans == @before.fans and @after.fixture == @before.fixture

pub fn Proposal.new(take before: Club, take after: Club) -> Proposal {
  proved require after.fans == before.fans and after.fixture == before.fixture

  Proposal { before, after }
}

pub fn Proposal.of_replan(club: Club) -> Proposal {
  claim result.before == club

  var after = copy club
  after.replan()
  Proposal(club, after)
}

// It leaves alone a club that has changed in any way since the search began.
pub fn Proposal.apply_to(self, edit club: Club) {
  claim club == if old club == @before { @after } else { old club }

  if club == @before { club = @after }
}
