// The buttons that download a backup and restore one.
import icons { Icon }
import time { Date }
import ../rules/backup { Backup }
import ../state

fn download() {
  name = "airfare-backup-{Date.from_day_number(state.read_today())}.json"
  Files.download(Files.from_bytes(name, "application/json", Backup.of(state.desk).text()))
}

pub view BackupButtons() {
  <div class="row">
    <button on.click={download()}><Icon name={icons.download}/>"Download a backup"</button>
  </div>
}
