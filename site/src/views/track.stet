// A slider, drawn over a graph of the month's total and marked with its cliffs.
import widgets/menus
import ../desk
import ../rules/outlook { Outlook }
import ../rules/slider { Cliff, Point, Slider }
import ../rules/stops { lowest, snapped, stepped }
import ../rules/units { Minutes, Usd }
import ../words { minutes, change }
import ./bills { GoalIcon }
import ./heights { Heights }
import ./marks { Mark, marks_of }
import ./scale { percent_along, percent_of }

pub view Track(outlook: Outlook, slider: Slider, planned: Minutes, label: Str) {
  var is_pressed = false
  live cliffs = slider.cliffs(outlook)
  live marks = marks_of(@cliffs, slider.span)
  live curve = slider.curve(outlook)

  fn move_to(position: Minutes) {
    desk.hold(slider, if @is_pressed { snapped(position, slider.span, @cliffs) } else { position })
  }

  // The browser sends no change for a drag that ends where it began, so other events end one too.
  fn let_go() {
    @is_pressed = false
    desk.let_go()
  }

  // A touch is canceled when it turns out to be a scroll, which shouldn't change the plan.
  fn cancel() {
    @is_pressed = false
    desk.put_back()
  }

  // A key holds the slider until it's let go, as a pointer does, so its repeats are one step to
  // undo.
  fn press(key: KeyEvent) {
    distance = distance_for(key, slider.span) else return
    key.prevent_default()
    desk.hold(slider, stepped(planned, distance, slider.span, @cliffs))
  }

  <div class="track" style.--filled="{percent_of(planned, slider.span)}%">
    <Graph
      curve={@curve}
      cliffs={@cliffs}
      span={slider.span}
      planned={planned}
      now={outlook.total()}
    />
    <input
      type="range"
      aria-label={label}
      aria-valuetext={minutes(planned)}
      min="0"
      max={slider.span}
      value={planned}
      on.input={move_to(value)}
      on.keydown={press(event)}
      on.keyup={desk.let_go()}
      on.pointerdown={@is_pressed = true}
      on.pointerup={let_go()}
      on.pointercancel={cancel()}
      on.change={let_go()}
      on.blur={let_go()}
    />
    <div class="rail"></div>
    for mark in @marks key (mark.cliffs[0].supplier, mark.cliffs[0].goal) {
      <Flag outlook={outlook} slider={slider} mark={mark} label={label}/>
    }
  </div>
}

// The browser would move a minute at a time, which is too slow for a slider of half a million.
fn distance_for(key: KeyEvent, span: Minutes) -> Int? {
  step = if key.shift { 1 } else { max(span / 100, 1) }
  match key.key {
    "ArrowRight" | "ArrowUp" => step
    "ArrowLeft" | "ArrowDown" => -step
    "PageUp" => span
    "PageDown" => -span
    else => none
  }
}

// The graph is green where the total would be lower than it is now, and red where it's higher.
view Graph(curve: [Point], cliffs: [Cliff], span: Minutes, planned: Minutes, now: Usd) {
  heights = Heights(curve, cliffs, now)
  level = heights.of(now)
  line =
    heights.line(curve, now).map(((x, y)) => "{percent_along(x, 0.0, F64(span))},{y}").join(" ")
  area = "0,{level} {line} 100,{level}"

  <div class="graph" aria-hidden="true">
    <svg class="higher" viewBox="0 0 100 100" preserveAspectRatio="none" style.--level="{level}%">
      <polygon points={area}/>
    </svg>
    <svg class="lower" viewBox="0 0 100 100" preserveAspectRatio="none" style.--level="{level}%">
      <polygon points={area}/>
    </svg>
    <svg viewBox="0 0 100 100" preserveAspectRatio="none"><polyline points={line}/></svg>
    // A saving at the very edge of a cliff has too little width to be shaded.
    if lowest(curve, planned) is some(best) and best.total < now {
      <div
        class="best"
        style.left="{percent_of(best.minutes, span)}%"
        style.top="{heights.of(best.total)}%"
      ></div>
    }
    <div class="here" style.top="{level}%"></div>
  </div>
}

// Each cliff has its dashed line, and the first has the flag.
view Flag(outlook: Outlook, slider: Slider, mark: Mark, label: Str) {
  for at, cliff in mark.cliffs key (cliff.supplier, cliff.goal) {
    account = outlook.accounts.get(cliff.supplier) else continue
    <div
      class="cliff tint-{account.hue}"
      style.--at="{percent_of(cliff.minutes, slider.span)}%"
      style.--level={mark.level}
    >
      if mark.cliffs.size == 1 {
        meaning = describe(cliff, account.name)
        <button
          class="plain"
          aria-label="{label}: {meaning}"
          data-tip="{meaning}. {worth(outlook, slider, cliff)}"
          on.click={go_to(slider, cliff)}
        >
          <GoalIcon goal={cliff.goal}/>
          <span>{account.name}</span>
        </button>
      } else if at == 0 {
        <SharedFlag outlook={outlook} slider={slider} cliffs={mark.cliffs} label={label}/>
      }
    </div>
  }
}

view SharedFlag(outlook: Outlook, slider: Slider, cliffs: [Cliff], label: Str) {
  <menus.Menu
    class="plain shared"
    aria-label="{label}: {cliffs.size} cliffs from {minutes(cliffs[0].minutes)}"
  >
    view label() { "{cliffs.size} " <span>"cliffs"</span> }
    for cliff in cliffs key (cliff.supplier, cliff.goal) {
      account = outlook.accounts.get(cliff.supplier) else continue
      meaning = describe(cliff, account.name)
      <menus.MenuItem
        class="tint-{account.hue}"
        aria-label="{label}: {meaning}"
        on.click={go_to(slider, cliff)}
      >
        <GoalIcon goal={cliff.goal}/>
        <span class="meaning">
          {meaning} <small class="muted">{worth(outlook, slider, cliff)}</small>
        </span>
      </menus.MenuItem>
    }
  </menus.Menu>
}

fn go_to(slider: Slider, cliff: Cliff) { desk.assign(slider.lane, slider.split_at(cliff.minutes)) }

fn worth(outlook: Outlook, slider: Slider, cliff: Cliff) -> Text {
  total = outlook.total_if(slider.lane, slider.split_at(cliff.minutes))
  "Going there {change(total - outlook.total())}."
}

fn describe(cliff: Cliff, name: Str) -> Text {
  side = if cliff.missed_at < cliff.minutes { "from" } else { "up to" }
  match cliff.goal {
    :promise => "The promise to {name} is kept {side} {minutes(cliff.minutes)}"
    :discount => "The discount from {name} is earned {side} {minutes(cliff.minutes)}"
  }
}
