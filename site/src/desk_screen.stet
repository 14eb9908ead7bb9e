// An officer's first screen, with the files that they have open.
import icons { Icon }
import widgets/dialog
import widgets/relative_time { RelativeTime }
import widgets/toasts
import ../../share/references
import ../../src/desk { Desk, OpenFile, Reason }
import ./parts { Stat }
import ./reason_dialog { ReasonDialog }
import ./shell { Shell }

// Up to this many files fit on the screen, and need no search.
const screenful = 8

view DeskScreen(edit search: Text = "") at "/desk" in Shell {
  live mine = await Server.desk.mine()
  live wanted = references.Search(@search)
  live shown = @mine.open.filter(file => @wanted.finds(file.reference, file.key))

  // This is kept here and not in the file's row, which goes as soon as they've stepped aside.
  var giving_up: OpenFile? = none

  fn finish(file: OpenFile) {
    detail = "It stays in your count, and only a supervisor can reopen it."
    if await dialog.confirm("Finish {file.reference}?", detail: detail, accept: "Mark finished") {
      await Server.desk.finish(file.key, times_left: file.times_left)
      toasts.show("{file.reference} is finished.", kind: :success)
    }
  }

  fn step_aside(file: OpenFile, reason: Reason) {
    await Server.desk.step_aside(file.key, reason)
    toasts.show("You've stepped aside from {file.reference}.", kind: :success)
  }

  <title>"Your open files"</title>
  <header>
    <hgroup>
      <h1>"Your open files"</h1>
      <p>"If you know an applicant, step aside. You'll be dealt another file in its place."</p>
    </hgroup>
    if @mine.presence is :available {
      <span class="status success">"Available for new files"</span>
    }
  </header>
  <Absence mine={@mine}/>
  <dl class="stats">
    <Stat label="Open" value={@mine.open.size}/>
    <Stat label="Finished" value={@mine.count - @mine.open.size}/>
    <Stat label="Your count" value={@mine.count}/>
    <Stat label="Your credit" value={@mine.credit}/>
  </dl>
  if @mine.open.size > screenful or not @search.is_empty() {
    <input
      class="find"
      type="search"
      aria-label="Find a file"
      placeholder="Find a file"
      value={edit @search}
    />
  }
  if @mine.open.is_empty() {
    <p class="empty"><Icon name={icons.inbox}/>"You have no open files."</p>
  } else if @shown.is_empty() {
    <p class="empty">"None of your open files has that reference."</p>
  }
  <ul class="folders" tabindex="-1" aria-label="Open files">
    for file in @shown {
      <Folder file={file} on.finish={await finish(file)} on.step_aside={@giving_up = file}/>
    }
  </ul>

  if @giving_up is some(file) {
    <ReasonDialog
      title="Step aside from {file.reference}?"
      hint="Only you and the supervisors can read this."
      accept="Step aside"
      on.confirm={await step_aside(file, value)}
      on.close={@giving_up = none}
    >
      <p>"It comes off your count and is dealt again. It will never come back to you."</p>
    </ReasonDialog>
  }
}

view Absence(mine: Desk) {
  headline = match (mine.presence, mine.reason) {
    (:available, _) => return
    (:retired, _) => "You've been retired from the turn, and won't be dealt any more files."
    (:away, some(_)) => "You're marked away, so you aren't being dealt new files."
    (:away, none) => "You'll be dealt files once a supervisor makes you available."
  }

  <p class="alert warning" role="status">
    <span>
      {headline}
      if mine.reason is some(reason) { " Reason: " <q class="reason">{reason}</q> }
    </span>
  </p>
}

view Folder(file: OpenFile, on.finish, on.step_aside) {
  <li class="folder">
    <h2 class="reference">{file.reference}</h2>
    <small class="muted">
      if file.why_reopened is none {
        "Dealt "
      } else {
        <span class="badge primary">"Reopened"</span> " "
      }
      <RelativeTime at={file.since} is_past={true}/>
    </small>
    if file.why_reopened is some(reason) { <q class="reason">{reason}</q> }
    <div class="row buttons">
      <button aria-label="Finish {file.reference}" on.click={await on.finish()}>
        <Icon name={icons.check}/>"Finish"
      </button>
      <button
        class="ghost"
        aria-label="Step aside from {file.reference}"
        on.click={on.step_aside()}
      >
        <Icon name={icons.hand}/>"Step aside"
      </button>
    </div>
  </li>
}
