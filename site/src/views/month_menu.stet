// The menu for taking a month out of the page, and for putting another in.
import browser
import icons { Icon }
import json
import uploads
import widgets/dialog
import widgets/menus
import widgets/toasts
import ../desk
import ../example { example_month }
import ../forms/plan_sheet { write_plan }
import ../forms/typed { Problem }
import ../rules/month { Month }
import ../rules/next_month { next_month }

pub view MonthMenu() {
  var is_opening = false

  <menus.Menu class="ghost" aria-label="Month">
    view label() { "Month" <Icon name={icons.chevron_down}/> }
    <menus.MenuItem on.click={Files.download(File([write_plan(desk.settled)], "routing-plan.csv"))}>
      "Download the plan as CSV"
    </menus.MenuItem>
    <menus.MenuItem on.click={Files.download(File([json.encode(desk.month)], "call-month.json"))}>
      "Save a backup"
    </menus.MenuItem>
    <menus.MenuItem on.click={@is_opening = true}>"Open a backup…"</menus.MenuItem>
    <menus.MenuItem on.click={start_next_month()}>"Start next month…"</menus.MenuItem>
    <menus.MenuItem on.click={replace_month(Month(), "Start an empty month?")}>
      "Start an empty month…"
    </menus.MenuItem>
    <menus.MenuItem on.click={replace_month(example_month(), "Load the example?")}>
      "Load the example…"
    </menus.MenuItem>
  </menus.Menu>
  if @is_opening { <OpenBackup on.close={@is_opening = false}/> }
}

// Undo doesn't outlast a reload, so this asks first, unless there's nothing of the person's to
// lose.
pub action replace_month(other: Month, question: Text) {
  skip if running

  if not (desk.month == Month() or desk.month == example_month()) {
    detail = "This replaces your suppliers, traffic and plan."
    if not await dialog.confirm(question, detail: detail, accept: "Replace", is_destructive: true) {
      return
    }
  }

  desk.save_changing_sent(other, :new_month) catch problem { desk.warn(problem) }
}

// Another tab may save while the question is open, and a yes isn't meant for its sent minutes.
action start_next_month() {
  skip if running

  asked_about = copy desk.month
  detail = "This clears the minutes already sent and their prices, and keeps your suppliers and destinations. Each forecast becomes this month's sent and remaining minutes, on the cheapest route."
  if not await dialog.confirm(
    "Start next month?",
    detail: detail,
    accept: "Start",
    is_destructive: true,
  ) {
    return
  }

  if desk.month != asked_about { return desk.warn(Problem { message: desk.overtaken }) }
  desk.save_changing_sent(next_month(asked_about), :new_month) catch problem { desk.warn(problem) }
}

view OpenBackup(on.close) {
  var problem: Text? = none

  action open(file: File) {
    restart if running

    text = await Files.read_text(file) else ""
    backup = json.try_decode<Month>(text) else {
      @problem = "That isn't a backup from this page, or it has been damaged."
      return
    }

    desk.save_changing_sent(backup, :new_month) catch refusal {
      @problem = refusal.message
      return
    }

    toasts.show("Opened the backup.", kind: :success)
    await on.close()
  }

  <dialog.Dialog aria-label="Open a backup" on.close={on.close()}>
    <div class="stack">
      <h2>"Open a backup"</h2>
      <p>"It replaces your suppliers, traffic and plan."</p>
      <uploads.DropZone class="empty" on.files={for file in value { open(file) }}>
        <p>"Drop the file here, or"</p>
        <uploads.FileButton
          accept=".json"
          multiple={false}
          on.files={for file in value { open(file) }}
        >
          "Choose a file"
        </uploads.FileButton>
      </uploads.DropZone>
      if @problem is some(message) { <p class="alert danger" role="alert">{message}</p> }
      <button class="end" on.click={on.close()}>"Cancel"</button>
    </div>
  </dialog.Dialog>
}
