// The routes that close a season, and account for the allowance in each.
import error
import format { Flat }
import json { Json }
import server/http { Request, Response, SignedIn }
import server/verbs { Verbs }
import ./access { Manager }
import ./allowance { Amounts, Row, Season }
import ./paging { Page, Wanted }
import ./state { ClosedSeason, database, State }
import ./values { Price }

pub fn add_routes(edit router: http.Router<Text>) {
  router.read("GET /seasons", list)
  router.read("GET /seasons/:number", show)
  router.read("GET /seasons/:number/workers", list_workers)
  router.write("POST /seasons/:number/close", close)
}

fn check_exists(state: State, number: Season) {
  if number > state.open_season() { fail error.not_found() }
}

data Summary { number: Season, closed_at: Moment?, carry_over: Amounts? }
Summary is Json { writes_null = true }

fn summary(state: State, number: Season) -> Summary {
  Summary {
    number,
    closed_at: state.seasons.read(number, closed => closed.closed_at),
    carry_over: state.seasons.read(number, closed => closed.carry_over),
  }
}

fn list(_: SignedIn<Text>, request: Request, wanted: Wanted) -> Page<Summary> {
  database.read(request, state => {
    paging.count_down(state.open_season(), wanted, number => summary(state, number))
  })
}

data SeasonView is Json { summary: Flat<Summary>, totals: Row }

// A worker who has no allowance saved has only rows of zeros.
fn totals(state: State, number: Season) -> Row {
  var sum = Row {}
  for worker in state.allowances.all().keys() { sum = sum.plus(state.row(worker, number)) }

  sum
}

fn view(state: State, number: Season) -> SeasonView {
  SeasonView { summary: Flat(summary(state, number)), totals: totals(state, number) }
}

fn show(_: Manager, request: Request, number: Season) -> SeasonView {
  database.read(request, state => {
    check_exists(state, number)
    view(state, number)
  })
}

data WorkerRow is Json { name: Text, has_left: Bool, row: Flat<Row> }

fn list_workers(
  caller: Manager,
  request: Request,
  number: Season,
  wanted: Wanted,
) -> Page<WorkerRow> {
  workers = access.managed_workers(caller, wanted)
  database.read(request, state => {
    check_exists(state, number)
    items = workers.items.map(worker => WorkerRow {
      name: worker.name,
      has_left: worker.has_left,
      row: Flat(state.row(worker.id, number)),
    })

    Page { items, next: workers.next }
  })
}

// Neither part has a default, since leaving one out would let all of that allowance expire.
data CarryOver { general: Price, workwear: Price }
data NewClose is Json { carry_over: CarryOver, preview: Bool = false }

fn close(caller: Manager, request: Request, number: Season, sent: NewClose) -> Response {
  database.write(request, caller, (state, tx) => {
    check_exists(state, number)
    if number < state.open_season() {
      fail error.conflict("That season is already closed.", code: "already_closed")
    }

    state.seasons.insert(number, ClosedSeason {
      closed_at: tx.now,
      carry_over: Amounts { general: sent.carry_over.general, workwear: sent.carry_over.workwear },
      leavers: access.leavers(tx),
    })

    if sent.preview { tx.rollback() }
    http.json_of(200, view(state, number))
  })
}
