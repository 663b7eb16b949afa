// Ends the quotes whose time is up, which frees their drawings. This may run late, so accepting a
// quote checks the time too.
import server/http
import server/jobs
import server/saved_state { Operator, Tx }
import ./access
import ./state { database, State }

pub fn add_task(edit router: http.Router<Text>) {
  database.background(edit router, operator => {
    jobs.when_due(
      database,
      state => state.jobs.times(it => it.expires),
      (state, tx, id) => expire(edit state, edit tx, operator, id),
    )
  })
}

// This acts for the job's member, since a job can't be read without a viewer.
fn expire(edit state: State, edit tx: Tx, operator: Operator, id: Str) {
  tx.allow_when_full()  // It's what makes room again.
  tx.act_for(operator, state.jobs.get(id)?.owner else panic("a job that's due is there"))
  var entry = access.entry(state, access.writer_for(tx), id)
  entry.job.expire(tx.now)
  state.save(entry)
}
