// The plans that give the most quality for the money, from the cheapest to the best sounding.
import ../rules/outlook { Outlook }
import ../rules/split { Split }
import ../rules/units { Usd }
import ./best_plan { best_plan }
import ./terms { units_per_cent }

const most_choices = 8

// This is enough to try everything for six suppliers that each have a promise and a discount.
const most_tries = 2000

// At $10,000 for a point of quality on one minute, price hardly counts.
const priceless = 1_000_000 * units_per_cent

pub data Choice { plan: List<Split>, total: Usd, points: Int }

// `choices` rise in both price and quality. `closed` has the points of each choice that has no
// other to be found between it and the next.
pub type Frontier {
  pub readonly choices: List<Choice>,
  pub readonly is_cheapest_certain: Bool,
  closed: Set<Int> = Set(),
  has_top: Bool = false,
}
  claim every at, choice in @choices {
    every before in 0..at {
      @choices[before].total < choice.total and @choices[before].points < choice.points
    }
  }

// A frontier starts with just the cheapest plan.
pub fn Frontier.new(outlook: Outlook) -> Frontier {
  found = best_plan(outlook, 0, most_tries)
  Frontier { choices: [choice_of(outlook, found.plan)], is_cheapest_certain: found.is_exhaustive }
}

fn choice_of(outlook: Outlook, plan: [Split]) -> Choice {
  claim result.plan == plan and result.total == outlook.with_plan(plan).total()

  trial = outlook.with_plan(plan)
  Choice { plan, total: trial.total(), points: trial.quality_points() }
}

// Looks for one more choice. Returns false once there's nowhere left to look.
pub fn Frontier.refine(edit self, outlook: Outlook) -> Bool {
  if not @has_top {
    @has_top = true
    @add(choice_of(outlook, best_plan(outlook, 0, most_tries, top_routes_only: true).plan))
    return true
  }

  if @choices.size >= most_choices { return false }
  at = @widest_gap() else return false
  (low, high) = (copy @choices[at], copy @choices[at + 1])

  // Quality is given the worth at which these two tie, so a better plan has to lie between them.
  worth = F64((high.total - low.total).units) * F64(units_per_cent) / F64(high.points - low.points)
  between = search(outlook, worth.to_int_clamped(1, priceless))
  count = @choices.size
  if low.points < between.points < high.points { @add(between) }
  if @choices.size <= count { @closed.add(low.points) }
  true
}

fn search(outlook: Outlook, quality_worth: Int) -> Choice {
  choice_of(outlook, best_plan(outlook, quality_worth, most_tries).plan)
}

fn Frontier.widest_gap(self) -> Int? {
  open =
    List.filled_by(@choices.size - 1, at => at).filter(at => not @closed.has(@choices[at].points))
  open.max_by(at => @choices[at + 1].points - @choices[at].points)
}

// A choice is kept only if no other is at least as good on both counts.
fn Frontier.add(edit self, take choice: Choice) {
  if @choices.any(other => other.is_as_good_as(choice)) { return }
  @choices.retain(other => not choice.is_as_good_as(other))
  @choices.push(choice)
  @choices.sort_by(it => it.points)
}

fn Choice.is_as_good_as(self, other: Choice) -> Bool {
  @total <= other.total and @points >= other.points
}
