// The message that was last copied for each car. It's saved apart from the club, since Undo can't
// take back a message that has been sent.
import json { Json }
import storage
import ./rules/fan { FanId }

data Copies is Json { by_driver: Map<FanId, Text> = Map() }

pub type Status = not_copied | copied | changed

live copies = storage.slot("copied", Copies {})

pub fn status(driver: FanId, message: Str) -> Status {
  copied = @copies.value.by_driver.get(driver) else return :not_copied
  if copied == message { :copied } else { :changed }
}

pub fn record(driver: FanId, message: Str) { @copies.change(it => it.by_driver[driver] = message) }

// The title is the message's first line, which still names a driver who has since been removed.
pub data Stale { key driver: FanId, title: Text }

// The messages for cars that are no longer going.
pub fn stale(drivers: [FanId]) -> List<Stale> {
  var found = List<Stale>()
  for driver, message in @copies.value.by_driver {
    if not drivers.has(driver) { found.push(Stale { driver, title: message.cut('\n').0 }) }
  }

  found
}

pub fn forget(driver: FanId) {
  @copies.change(it => it.by_driver.retain((id, _) => id != driver))
}

pub fn forget_all() { @copies.set(Copies {}) }
