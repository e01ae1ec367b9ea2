// The screen for backing up, restoring and erasing the diary.
import browser
import icons { Icon }
import uploads
import widgets/dialog
import widgets/toasts
import ../rules/backup { read_backup, write_backup }
import ../rules/days { date_of }
import ../rules/diary { Diary }
import ../state/clock
import ../state/cursor
import ../state/damaged
import ../state/edits
import ../state/store
import ./words { in_days }

fn contents(kept: Diary) -> Text {
  facts = kept.facts()
  var counts = facts.periods().size.with_noun("period", "periods")
  marked = facts.marked_days()
  if marked > 0 { counts += ", {in_days(marked)} of bleeding or spotting" }
  if not facts.pauses.is_empty() {
    counts += ", {facts.pauses.size.with_noun("pause", "pauses")}"
  }

  "{counts} and {kept.notes.size.with_noun("day", "days")} of notes"
}

fn download_backup() {
  Files.download(File([write_backup(store.shown)], "calendar-{date_of(clock.today)}.json"))
}

action restore(file: File) {
  skip if running

  text = await Files.read_text(file) else ""
  restored = read_backup(text) else {
    toasts.show("That file isn’t a backup from this diary. Nothing was changed.", kind: :error)
    return
  }

  detail = "The backup has {contents(restored)}. It replaces the {contents(store.shown)} that are here now."
  if await dialog.confirm(
    "Restore this backup?",
    detail: detail,
    accept: "Replace my diary",
    is_destructive: true,
  ) {
    edits.restore(restored)
  }
}

action erase() {
  skip if running

  var detail = "This removes {contents(store.shown)} from this browser, and can’t be undone."
  if not damaged.texts.is_empty() {
    count = damaged.texts.size.with_noun("diary", "diaries")
    detail += " It also removes {count} that couldn’t be read."
  }

  if await dialog.confirm(
    "Erase your diary?",
    detail: detail,
    accept: "Erase it",
    is_destructive: true,
  ) {
    edits.erase()
  }
}

fn open_sample() {
  store.show_sample(true)
  cursor.open(clock.today)
}

pub view YourData() {
  <section class="card report">
    <hgroup>
      <h2>"Your data stays here"</h2>
      <p>
        "The diary is saved in this browser and sent nowhere. It isn’t encrypted, so anyone who can use this browser can open it."
      </p>
    </hgroup>
    if store.is_sample {
      <p class="empty">"Go back to your own diary to back it up, restore it or erase it."</p>
    } else {
      <p class="contents" role="status">"Your diary has {contents(store.shown)}."</p>
      <Choices/>
    }
  </section>
}

view Choices() {
  <div>
    <Choice
      title="Keep a copy"
      detail="Clearing your browser’s data erases the diary, and some browsers clear sites that you haven’t visited lately. Keep the file somewhere private."
    >
      <button class="primary" on.click={download_backup()}>
        <Icon name={icons.download}/>"Download a backup"
      </button>
    </Choice>
    <Choice
      title="Bring a diary here"
      detail="A backup brings its notes and its scorecard with it."
    >
      <uploads.FileButton
        accept=".json"
        multiple={false}
        on.files={for file in value { restore(file) }}
      >
        <Icon name={icons.folder_open}/>"Restore a backup"
      </uploads.FileButton>
    </Choice>
    if not damaged.texts.is_empty() { <DamagedDiaries/> }
    <Choice
      title="Show someone how it works"
      detail="The sample is a made-up year, with none of your entries."
    >
      <button on.click={open_sample()}><Icon name={icons.eye}/>"Explore a sample diary"</button>
    </Choice>
    <Choice
      title="Start over"
      detail="The scorecard remembers days that you cleared and pauses that you removed. Erasing removes those too."
    >
      <button class="danger" on.click={erase()}>
        <Icon name={icons.trash}/>"Erase everything"
      </button>
    </Choice>
  </div>
}

view DamagedDiaries() {
  <Choice
    title="Rescue what couldn’t be read"
    detail="A saved diary that couldn’t be read is kept here until you erase everything. It may be possible to repair the file and restore it."
  >
    <div class="damaged">
      for i, text in damaged.texts key i {
        <button on.click={Files.download(File([text], "calendar-damaged-{i + 1}.json"))}>
          <Icon name={icons.download}/>"Download damaged diary {i + 1}"
        </button>
      }
    </div>
  </Choice>
}

view Choice(title: Str, detail: Str, children: view()) {
  <div class="choice">
    <div><h3>{title}</h3><p class="muted">{detail}</p></div>
    children()
  </div>
}
