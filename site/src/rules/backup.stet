// A copy of a desk, to keep in a file.
import json { Json }
import ./desk { Approval, Desk }
import ./fares { Fare }
import ./roster { Roster }

// It has a saved desk's parts and rules, but no defaults, so a file that lacks a part is refused.
pub type Backup {
  pub readonly route: Text,
  pub readonly fares: List<Fare>,
  pub readonly approvals: List<Approval>,
  pub readonly roster: Roster,
}
  // allow(slow-guard): a route has tens of fares, and they're only read from a file that's chosen.
  claim every later in 0..@fares.size {
    every earlier in 0..later { @fares[earlier].code != @fares[later].code }
  }

// Every later version of the page has to read these files.
pub Backup is Json { is_saved = true }

pub fn Backup.of(desk: Desk) -> Backup {
  Backup { route: desk.route, fares: desk.fares, approvals: desk.approvals, roster: desk.roster }
}

pub fn Backup.text(self) -> Text { json.encode(self) }

pub fn Backup.read(text: Str) -> Backup? { json.try_decode<Backup>(text) }

// The file is accepted on any day, and where there are no records yet it gives the very same desk.
pub proof fn moves_everything(desk: Desk, fresh: Desk) {
  require fresh.approvals.is_empty()
  claim Backup.read(Backup.of(desk).text()) is some(backup) and restored(fresh, backup) == desk
}

spec fn restored(desk: Desk, backup: Backup) -> Desk {
  var changed = desk
  changed.restore(backup)
  changed
}
