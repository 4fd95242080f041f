// The saved club, and what's worked out from it.
import storage
import ./rules/club as clubs { Club }
import ./rules/fan { FanId, Leg }
import ./rules/plan as plans { Plan }
import ./rules/summary as summaries { Summary }
import ./sample

live saved = storage.slot("club", sample.wexcombe)

pub live club: Club = @saved.value
pub live plan: Plan = @club.plan()
pub live summary: Summary = Summary.of(@club, @plan)

// The leg that the map shows, and the driver whose route stands out on it.
pub var leg = Leg.out
pub var spotlight: FanId? = none

pub fn show_leg(chosen: Leg) { @leg = chosen }

pub fn set_spotlight(driver: FanId?) { @spotlight = driver }
