// Writes a desk to a file, and reads one back.
import json { Json }
import ./desk { Approval, Desk }
import ./fares { Fare }
import ./roster { Roster }

// A file isn't read straight as a Desk, since saved data may lack the travelers and a file may not.
// This is only its layout, and the desk's rules are left to Desk.of.
data Backup { route: Text, fares: List<Fare>, approvals: List<Approval>, roster: Roster }

// Every later version of the page has to read these files.
Backup is Json { is_saved = true }

pub fn write_backup(desk: Desk) -> Text {
  json.encode(Backup {
    route: desk.route,
    fares: desk.fares,
    approvals: desk.approvals,
    roster: desk.roster,
  })
}

// It's none unless the text is a whole backup, and would be accepted as saved data.
pub fn read_backup(text: Str) -> Desk? {
  Backup { route, fares, approvals, roster } = try json.try_decode<Backup>(text)
  Desk.of(route, fares, approvals, roster)
}

// The file is accepted on any day, and where there are no records yet it gives the very same desk.
pub proof fn moves_everything(desk: Desk, fresh: Desk) {
  require fresh.approvals.is_empty()
  claim read_backup(write_backup(desk)) is some(backup) and restored(fresh, backup) == desk
}

spec fn restored(desk: Desk, backup: Desk) -> Desk {
  var changed = desk
  changed.restore(backup)
  changed
}
