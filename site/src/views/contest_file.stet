// Takes a contest to another machine, with its decisions, as a file.
import browser
import icons { Icon }
import json
import uploads
import widgets/toasts
import ../rules/files { read_contest }
import ../store

pub view FileButtons() {
  <uploads.FileButton
    accept=".json"
    multiple={false}
    on.files={for file in value { open_file(file) }}
  >
    <Icon name={icons.folder_open}/>"Open a file"
  </uploads.FileButton>
  <button
    on.click={Files.download(File([json.encode(store.contest)], "{store.contest.title}.json"))}
  >
    <Icon name={icons.download}/>"Download"
  </button>
}

action open_file(file: File) {
  queue if running

  text = await Files.read_text(file) else ""
  contest = read_contest(text) catch flaw {
    toasts.show("That file can't be opened, so nothing has changed. {flaw.message}", kind: :error)
    return
  }

  await store.open(contest)
}
