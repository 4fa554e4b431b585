// The form for loading the switch's report, with a preview of what it would change.
import widgets/toasts
import ../desk
import ../forms/report_form { ReportForm }
import ../forms/report_preview { Crossing, Preview }
import ../rules/month { Month }
import ../words { minutes, money }
import ./bills { GoalIcon }
import ./form_dialog { FormDialog }
import ./sheet_field { SheetField }

type Verdict = blank | refused(reasons: List<Text>) | ready(Preview)

fn verdict_on(form: ReportForm, month: Month) -> Verdict {
  if form.text.is_blank() { return :blank }
  outcome = form.outcome(month) catch rejection { return :refused(rejection.reasons) }
  :ready(Preview.of(month, outcome.month, outcome.longer, outcome.falls))
}

pub view ReportDialog(on.close) {
  var entry = ReportForm {}
  var problem: Text? = none

  // The month that the preview was made from. It doesn't follow another tab's save by itself, or
  // the figures could change between being read and being loaded.
  var previewed = desk.month

  live is_stale = @previewed != desk.month and not @entry.text.is_blank()
  live verdict = verdict_on(@entry, @previewed)
  live can_load = not @is_stale
    and @verdict is :ready(preview)
    and (@entry.lowers_sent or not preview.needs_lowering_box)

  // The box for lowering was ticked for the figures that were listed then.
  fn preview_afresh() {
    @previewed = desk.month
    @entry.lowers_sent = false
    @problem = none
  }

  task follow_figures {
    restart on @entry.text, @entry.counts_longer

    preview_afresh()
  }

  fn load() {
    @problem = desk.load_report(@previewed, @entry)
    if @problem is not none { return }
    toasts.show(
      if desk.month == @previewed { "The report changed nothing." } else { "Loaded the report." },
      kind: :success,
    )
    on.close()
  }

  <FormDialog
    title="Load a report"
    accept="Load"
    can_save={@can_load}
    is_changed={@entry != ReportForm {}}
    problem={@problem}
    on.save={load()}
    on.close={on.close()}
  >
    <SheetField
      autofocus
      legend="The month to date"
      label="Report"
      placeholder="Supplier,Prefix,Minutes\nTidewire,9198,512000"
      file_button="Choose a CSV file"
      contents="report"
      height={7}
      text={edit @entry.text}
      problem={edit @problem}
    >
      "Paste it with its headings: Supplier, Prefix, Minutes and perhaps Destination. A figure that it leaves out is zero."
    </SheetField>
    <div class="counting">
      <label>
        <input type="checkbox" checked={edit @entry.counts_longer}/>
        "Count longer prefixes under my destinations"
      </label>
      if @entry.counts_longer {
        <small class="muted">"A prefix that its supplier prices differently is kept apart."</small>
      }
    </div>
    <ForecastFields entry={edit @entry}/>
    if @is_stale {
      <div class="alert warning stale" role="status">
        <p>"The month has changed since this preview was made."</p>
        <button type="button" class="small" on.click={preview_afresh()}>"Preview again"</button>
      </div>
    } else {
      match @verdict {
        :blank => {}
        :refused(reasons) => <Reasons reasons={reasons}/>
        :ready(preview) => <Changes preview={preview}/>
      }
    }
    <label>
      <input type="checkbox" checked={edit @entry.lowers_sent}/>
      "Also lower minutes already sent"
    </label>
  </FormDialog>
}

view ForecastFields(edit entry: ReportForm) {
  <fieldset>
    <legend>"Minutes still to come"</legend>
    <div class="row">
      for (follows_pace, label) in [
        (false, "Keep the month's minutes"),
        (true, "Follow the pace so far"),
      ]
          key label {
        <label>
          <input
            type="radio"
            name="forecasting"
            checked={@entry.follows_pace == follows_pace}
            on.change={@entry.follows_pace = follows_pace}
          />
          {label}
        </label>
      }
    </div>
    if @entry.follows_pace {
      <div class="fields">
        <label>"Through day" <input inputmode="numeric" value={edit @entry.day}/></label>
        <label>"Days in the month" <input inputmode="numeric" value={edit @entry.days}/></label>
      </div>
    }
  </fieldset>
}

view Reasons(reasons: [Text]) {
  <div class="alert danger reasons" role="status">
    <strong>"This report can't be loaded."</strong>
    <ul>
      for at, reason in reasons key at { <li>{reason}</li> }
    </ul>
  </div>
}

view Changes(preview: Preview) {
  <section class="preview" aria-label="Preview">
    <p class="totals">
      "The month's total is {money(preview.total.0)}, and would be {money(preview.total.1)}."
    </p>
    <p class="to-come">
      "The minutes still to come are {preview.to_come.0.with_commas()}, and would be {preview.to_come.1.with_commas()}."
    </p>
    for it in preview.crossings key (it.supplier, it.goal) {
      <p class="crossing" class.good={it.is_won} class.bad={not it.is_won}>
        <GoalIcon goal={it.goal}/>{describe(it)}
      </p>
    }
    <h3>"New minutes"</h3>
    <ul class="new-minutes">
      for (name, count) in preview.new_minutes key name { <li>"{name}: {minutes(count)}"</li> }
    </ul>
    if not preview.longer.is_empty() {
      <h3>"Counted under a destination"</h3>
      <ul class="longer">
        for it in preview.longer key it.code {
          <li>
            "{name_and_prefix(it.destination, it.code)}: {it.count.with_noun("longer prefix", "longer prefixes")}"
          </li>
        }
      </ul>
    }
    if not preview.added.is_empty() {
      <h3>{preview.added.size.with_noun("new destination", "new destinations")}</h3>
      <ul class="added">
        for it in preview.added key it.code {
          <li>
            "{name_and_prefix(it.name, it.code)}: {minutes(it.sent.sum())} sent, {it.forecast.with_commas()} to come"
          </li>
        }
      </ul>
    }
    if not preview.lowered.is_empty() {
      <h3 class="warning">
        "{preview.lowered.size.with_noun("figure", "figures")} would be lowered, which needs the box below"
      </h3>
      <ul class="lowered">
        for at, it in preview.lowered key at {
          <li>
            "{it.supplier} to {name_and_prefix(it.destination, it.dial_code else it.code)}: from {it.from.with_commas()} to {it.to.with_commas()}"
          </li>
        }
      </ul>
    }
  </section>
}

// A destination that came with no name is named by its prefix, which needn't be said twice.
fn name_and_prefix(name: Str, prefix: Str) -> Text {
  if name == "+{prefix}" { name } else { "{name} (+{prefix})" }
}

fn describe(crossing: Crossing) -> Text {
  outcome = if crossing.is_won { "won" } else { "lost" }
  match crossing.goal {
    :promise => "The promise to {crossing.supplier} would be {outcome}."
    :discount => "The discount from {crossing.supplier} would be {outcome}."
  }
}
