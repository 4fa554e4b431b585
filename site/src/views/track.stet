// A slider, drawn over a graph of the month's total and marked with its cliffs.
import ../desk
import ../rules/outlook { Outlook }
import ../rules/slider { Cliff, Point, Slider }
import ../rules/stops { lowest, snapped, stepped }
import ../rules/units { Minutes, Usd }
import ../words { minutes, change }
import ./bills { GoalIcon }
import ./heights { Heights }
import ./scale { percent_along, percent_of }

pub view Track(outlook: Outlook, slider: Slider, planned: Minutes, label: Str) {
  var is_pressed = false
  live cliffs = slider.cliffs(outlook)
  live levels = levels_of(@cliffs, slider.span)
  live curve = slider.curve(outlook)

  fn move_to(position: Minutes) {
    desk.hold(slider, if @is_pressed { snapped(position, slider.span, @cliffs) } else { position })
  }

  // The browser sends no change for a drag that ends where it began, so other events end one too.
  fn let_go() {
    @is_pressed = false
    desk.let_go()
  }

  // A touch is canceled when it turns out to be a scroll, which shouldn't change the plan.
  fn cancel() {
    @is_pressed = false
    desk.put_back()
  }

  // A key holds the slider until it's let go, as a pointer does, so its repeats are one step to
  // undo.
  fn press(key: KeyEvent) {
    distance = distance_for(key, slider.span) else return
    key.prevent_default()
    desk.hold(slider, stepped(planned, distance, slider.span, @cliffs))
  }

  <div class="track" style.--filled="{percent_of(planned, slider.span)}%">
    <Graph
      curve={@curve}
      cliffs={@cliffs}
      span={slider.span}
      planned={planned}
      now={outlook.total()}
    />
    <input
      type="range"
      aria-label={label}
      aria-valuetext={minutes(planned)}
      min="0"
      max={slider.span}
      value={planned}
      on.input={move_to(value)}
      on.keydown={press(event)}
      on.keyup={desk.let_go()}
      on.pointerdown={@is_pressed = true}
      on.pointerup={let_go()}
      on.pointercancel={cancel()}
      on.change={let_go()}
      on.blur={let_go()}
    />
    <div class="rail"></div>
    for at, cliff in @cliffs key (cliff.supplier, cliff.goal) {
      <Flag outlook={outlook} slider={slider} cliff={cliff} level={@levels[at]} label={label}/>
    }
  </div>
}

// The browser would move a minute at a time, which is too slow for a slider of half a million.
fn distance_for(key: KeyEvent, span: Minutes) -> Int? {
  step = if key.shift { 1 } else { max(span / 100, 1) }
  match key.key {
    "ArrowRight" | "ArrowUp" => step
    "ArrowLeft" | "ArrowDown" => -step
    "PageUp" => span
    "PageDown" => -span
    else => none
  }
}

// The graph is green where the total would be lower than it is now, and red where it's higher.
view Graph(curve: [Point], cliffs: [Cliff], span: Minutes, planned: Minutes, now: Usd) {
  heights = Heights(curve, cliffs, now)
  level = heights.of(now)
  line =
    heights.line(curve, now).map(((x, y)) => "{percent_along(x, 0.0, F64(span))},{y}").join(" ")
  area = "0,{level} {line} 100,{level}"

  <div class="graph" aria-hidden="true">
    <svg class="higher" viewBox="0 0 100 100" preserveAspectRatio="none" style.--level="{level}%">
      <polygon points={area}/>
    </svg>
    <svg class="lower" viewBox="0 0 100 100" preserveAspectRatio="none" style.--level="{level}%">
      <polygon points={area}/>
    </svg>
    <svg viewBox="0 0 100 100" preserveAspectRatio="none"><polyline points={line}/></svg>
    // A saving at the very edge of a cliff has too little width to be shaded.
    if lowest(curve, planned) is some(best) and best.total < now {
      <div
        class="best"
        style.left="{percent_of(best.minutes, span)}%"
        style.top="{heights.of(best.total)}%"
      ></div>
    }
    <div class="here" style.top="{level}%"></div>
  </div>
}

// Flags that are close together hang at different levels, so that each can be read and pressed.
// Three levels fit above the rail. If all are crowded, a flag takes the one with the most room.
fn levels_of(cliffs: [Cliff], span: Minutes) -> List<Int> {
  var last_at: [Int; 3] = [-span; 3]
  var levels = List<Int>()
  for cliff in cliffs {
    clear = last_at.find_where(at => (cliff.minutes - at) * 4 >= span)
    level = clear else last_at.find(last_at.min() else 0) else 0
    last_at[level] = cliff.minutes
    levels.push(level)
  }

  levels
}

view Flag(outlook: Outlook, slider: Slider, cliff: Cliff, level: Int, label: Str) {
  account = outlook.accounts.get(cliff.supplier) else return
  split = slider.split_at(cliff.minutes)
  meaning = describe(cliff, account.name)

  <div
    class="cliff tint-{account.hue}"
    style.--at="{percent_of(cliff.minutes, slider.span)}%"
    style.--level={level}
  >
    <button
      class="plain"
      aria-label="{label}: {meaning}"
      data-tip="{meaning}. Going there {change(outlook.total_if(slider.lane, split) - outlook.total())}."
      on.click={desk.assign(slider.lane, split)}
    >
      <GoalIcon goal={cliff.goal}/>
      <span>{account.name}</span>
    </button>
  </div>
}

fn describe(cliff: Cliff, name: Str) -> Text {
  side = if cliff.missed_at < cliff.minutes { "from" } else { "up to" }
  match cliff.goal {
    :promise => "The promise to {name} is kept {side} {minutes(cliff.minutes)}"
    :discount => "The discount from {name} is earned {side} {minutes(cliff.minutes)}"
  }
}
