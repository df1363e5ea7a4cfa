// The buttons that download a backup and restore one.
import icons { Icon }
import time { Date }
import uploads
import widgets/dialog
import widgets/toasts
import ../rules/backup { read_backup, write_backup }
import ../rules/desk { Desk }
import ../state
import ../words/wording
import ./undo

fn download() {
  name = "airfare-backup-{Date.from_day_number(state.read_today())}.json"
  Files.download(Files.from_bytes(name, "application/json", write_backup(state.desk)))
}

action ask_to_restore(file: File) {
  restart if running

  // With the claims in app.stet, a restore that's refused or canceled saves nothing.
  claim never uses Storage.set except [state.restore]

  backup = read_backup(await Files.read_text(file) else "") else {
    toasts.show(
      "That file isn't a whole backup, or it's damaged. Nothing was changed.",
      kind: :error,
    )
    return
  }

  detail = "{contents(backup)} The route, the existing fares and the travelers will become the "
    + "backup's, and its records will join any that are here. This can't be undone."
  is_agreed = await dialog.confirm(
    "Restore this backup?",
    detail: detail,
    accept: "Restore",
    is_destructive: true,
  )
  if not is_agreed { return }
  state.restore(backup)

  // An earlier Undo would put something from the old lists into the restored ones.
  undo.end_offers()
  if state.is_unsaved {
    toasts.show("The backup is restored, but that couldn't be saved.", kind: :warning)
  } else {
    toasts.show("The backup is restored.", kind: :success)
  }
}

fn contents(backup: Desk) -> Text {
  route = if backup.route.is_blank() { "a route with no name" } else { backup.route }
  counts = [
    counted(backup.fares.size, "fare", "fares"),
    counted(backup.roster.travelers.size, "traveler", "travelers"),
    counted(backup.approvals.size, "record", "records"),
  ]
  "It's for {route}, with {wording.and_list(counts)}."
}

fn counted(count: Int, one: Str, many: Str) -> Text {
  if count == 0 { "no {many}" } else { count.with_noun(one, many) }
}

pub view BackupButtons() {
  <div class="row">
    <button on.click={download()}><Icon name={icons.download}/>"Download a backup"</button>
    <uploads.FileButton
      accept=".json,application/json"
      multiple={false}
      on.files={for file in value { ask_to_restore(file) }}
    >
      <Icon name={icons.upload}/>
      "Restore a backup"
    </uploads.FileButton>
  </div>
}
