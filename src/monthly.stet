// Proposes a plan for every practice at the start of each month, in UTC.
import cores
import error
import tasks
import time
import server/http
import server/jobs
import server/saved_state { Tx }
import ./plan { Proposal }
import ./plans
import ./state { database, PlanDate, State }

// Each job holds a practice's id. Planning is a job, so that it doesn't hold up other writers.
data MonthlyPlans {}
MonthlyPlans is jobs.Queue { name = "monthly_plans" }

// The planner bounds its own work, so a try's limits are far beyond what a busy machine needs. Only
// a few run at once, since they share a core and the memory. One that finds no room keeps trying.
const job_options = jobs.Options {
  limits: tasks.Limits { cpu: :total(10m) },
  try_timeout: 1h,
  max_concurrent: 4,
  give_up: :not_ever,
}

pub fn add_jobs(edit router: http.Router<Text>) {
  router.background(() => jobs.when_due(database, s => s.plan_dates.times(it => it.due), enqueue))
  router.background(
    () => MonthlyPlans {}.run(database, :peer_per_owner, propose, save, job_options)
  )
}

pub fn schedule(edit state: State, practice: Str, now: Moment) {
  state.plan_dates.put(practice, PlanDate { due_at: start_of_next_month(now) })
}

fn start_of_next_month(now: Moment) -> Moment {
  month = time.date(now).year_month().plus_months(1) else panic("it's before the year 10000")
  month.first_day().start_of_day()
}

// The next date comes from today's, so a server that was down or full for months makes just one
// plan.
fn enqueue(edit state: State, edit tx: Tx, practice: Str) {
  if MonthlyPlans {}.count_for(tx, practice) == 0 {
    MonthlyPlans {}.add(edit tx, practice, practice)
  }

  schedule(edit state, practice, tx.now)
}

// Returns none if the trainer has left since the job was added.
fn propose(job: jobs.Job<Text>) -> Proposal? {
  (state, now) = (database.state(), Clock.now())
  if not state.practices.has(job.value) { return none }
  cores.compute(() => plans.propose(state, job.value, now)) else fail error.unavailable()
}

fn save(edit state: State, edit tx: Tx, practice: Str, proposal: Proposal?) {
  if proposal is some(made) and state.practices.has(practice) {
    plans.save(edit state, edit tx, practice, made)
  }
}
