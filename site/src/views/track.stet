// A slider, drawn over a graph of the month's total and marked with its cliffs.
import ../desk
import ../rules/outlook { Outlook }
import ../rules/slider { Cliff, Point, Slider }
import ../rules/units { Minutes, Usd }
import ../words { minutes, change }
import ./bills { GoalIcon }
import ./scale { percent_along, percent_of }

pub view Track(outlook: Outlook, slider: Slider, planned: Minutes, label: Str) {
  live cliffs = slider.cliffs(outlook)
  live curve = slider.curve(outlook)

  <div class="track">
    <Graph curve={@curve} span={slider.span} planned={planned} now={outlook.total()}/>
    <div class="rail"><div style.width="{percent_of(planned, slider.span)}%"></div></div>
    <input
      type="range"
      aria-label={label}
      aria-valuetext={minutes(planned)}
      min="0"
      max={slider.span}
      value={planned}
      on.input={desk.hold(slider, value)}
      on.change={desk.let_go()}
    />
    for at, cliff in @cliffs key (cliff.supplier, cliff.goal) {
      <Flag
        outlook={outlook}
        slider={slider}
        cliff={cliff}
        level={level_of(@cliffs, at, slider.span)}
        label={label}
      />
    }
  </div>
}

// The graph is green where the total would be lower than it is now, and red where it's higher.
view Graph(curve: [Point], span: Minutes, planned: Minutes, now: Usd) {
  level = height_of(now, curve)
  line = curve.map(it => "{percent_of(it.minutes, span)},{height_of(it.total, curve)}").join(" ")
  area = "0,{level} {line} 100,{level}"

  <div class="graph" aria-hidden="true">
    <svg class="higher" viewBox="0 0 100 100" preserveAspectRatio="none" style.--level="{level}%">
      <polygon points={area}/>
    </svg>
    <svg class="lower" viewBox="0 0 100 100" preserveAspectRatio="none" style.--level="{level}%">
      <polygon points={area}/>
    </svg>
    <svg viewBox="0 0 100 100" preserveAspectRatio="none"><polyline points={line}/></svg>
    <div class="here" style.left="{percent_of(planned, span)}%" style.top="{level}%"></div>
  </div>
}

// Measures down from the top of the graph. The graph is at least a hundredth of the bill high, so
// that a few dollars don't look like a hill.
fn height_of(total: Usd, curve: [Point]) -> F64 {
  low = F64(curve.map(it => it.total).min() else total)
  high = F64(curve.map(it => it.total).max() else total)
  percent_along(F64(total), max(high, low * 1.01), low)
}

// Flags that are close together hang at different levels, so that each can be read and pressed.
fn level_of(cliffs: [Cliff], at: Size, span: Minutes) -> Int {
  cliffs[..at].count(earlier => (cliffs[at].minutes - earlier.minutes) * 4 < span)
}

view Flag(outlook: Outlook, slider: Slider, cliff: Cliff, level: Int, label: Str) {
  account = outlook.accounts.get(cliff.supplier) else return
  split = slider.split_at(cliff.minutes)
  meaning = describe(cliff, account.name)

  <div
    class="cliff tint-{account.hue}"
    style.--at="{percent_of(cliff.minutes, slider.span)}%"
    style.--level={level}
  >
    <button
      class="plain"
      aria-label="{label}: {meaning}"
      data-tip="{meaning}. Going there {change(outlook.total_if(slider.lane, split) - outlook.total())}."
      on.click={desk.assign(slider.lane, split)}
    >
      <GoalIcon goal={cliff.goal}/>
      <span>{account.name}</span>
    </button>
  </div>
}

fn describe(cliff: Cliff, name: Str) -> Text {
  side = if cliff.missed_at < cliff.minutes { "from" } else { "up to" }
  match cliff.goal {
    :promise => "The promise to {name} is kept {side} {minutes(cliff.minutes)}"
    :discount => "The discount from {name} is earned {side} {minutes(cliff.minutes)}"
  }
}
