// Takes a contest to another machine, with its decisions, as a file.
import browser
import icons { Icon }
import uploads
import widgets/toasts
import ../rules/files { read_contest, write_contest }
import ../store

pub view FileButtons() {
  <uploads.FileButton
    accept=".json"
    multiple={false}
    on.files={for file in value { open_file(file) }}
  >
    <Icon name={icons.folder_open}/>"Open a file"
  </uploads.FileButton>
  <button on.click={download()}><Icon name={icons.download}/>"Download"</button>
}

fn download() {
  text = write_contest(store.contest) catch flaw {
    toasts.show(
      "Correct this contest first, or its file couldn't be opened. {flaw.message}",
      kind: :error,
    )
    return
  }

  Files.download(File([text], "{store.contest.title}.json"))
}

action open_file(file: File) {
  queue if running

  text = await Files.read_text(file) else ""
  contest = read_contest(text) catch flaw {
    toasts.show("That file can't be opened, so nothing has changed. {flaw.message}", kind: :error)
    return
  }

  await store.open(contest)
}
