// A replan that has been worked out, and isn't saved yet.
import ./club { Club }

pub type Proposal { pub readonly before: Club, after: Club }
  claim @after.fans == @before.fans

pub fn Proposal.new(club: Club) -> Proposal {
  claim result.before == club

  var after = copy club
  after.replan()
  Proposal { before: club, after }
}

// It leaves alone a club that has changed in any way since the search began.
pub fn Proposal.apply_to(self, edit club: Club) {
  claim club == if old club == @before { @after } else { old club }

  if club == @before { club = @after }
}
