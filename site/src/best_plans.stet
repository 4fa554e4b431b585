// Keeps the best plans for the month up to date.
import worker
import ./desk
import ./search/frontier { Frontier }

// This is none until the cheapest plan has been found.
pub var found: Frontier? = none

// The worker's script couldn't be loaded, as when the connection has gone.
pub var has_failed = false

// The search starts from a plan that no slider affects, so it runs again only for new figures. A
// large month takes seconds, so it runs in a worker, and each plan is shown as it's found.
task search {
  restart on desk.by_rates

  (@found, @has_failed) = (none, false)
  start = desk.by_rates
  var searcher = await worker.keep(() => Frontier(start)) else {
    @has_failed = true
    return
  }

  loop {
    @found = await searcher.run(frontier => frontier)
    if not await searcher.run(frontier => frontier.refine(start)) { break }
  }
}
