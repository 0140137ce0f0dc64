// Three tasks query a database without a pause, and a maintenance job still gets it to itself.
import tasks
import turns { Group, Plan }
import turns/gate { Gate, GateTable, Gates }

type Use = queries | maintenance

const plan = Plan<Use> {
  groups: [
    Group { name: :queries, min_turn: 200ms, gap: 100ms, patience: 1s },
    Group { name: :maintenance, patience: 300ms },
  ],
  clearing: 50ms,
}

fn work(database: Gate<Use>, use: Use, job: Str) {
  database.with_turn(use, timeout: 10s, () => {
    Console.print("{job} begins")
    _ = tasks.sleep(250ms)
    Console.print("{job} ends")
  })
}

fn main() {
  with Gates = GateTable.new() {
    database = Gate.new(plan)
    _ = tasks.all(
      () => tasks.each_index(3, client => {
        for round in 1..=3 { work(database, :queries, "query {client + 1}.{round}") }
      }),
      () => {
        _ = tasks.sleep(100ms)
        work(database, :maintenance, "MAINTENANCE")
      },
    )
  }
}
