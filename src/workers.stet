// The routes that show workers and their allowances.
import format { Flat }
import json { Json }
import server/http { Request, SignedIn }
import server/verbs { Verbs }
import ./access { Worker }
import ./allowance { Amounts, Row, Season }
import ./paging { Page, Wanted }
import ./state { database, State }

pub fn add_routes(edit router: http.Router<Text>) {
  router.read("GET /workers/:name", show)
  router.read("GET /workers/:name/seasons", list_seasons)
}

pub data WorkerView is Json {
  name: Text,
  has_left: Bool,
  earned: Amounts,
  used: Amounts,
  expired: Amounts,
  remaining: Amounts,
}

fn show(caller: SignedIn<Text>, request: Request, name: Str) -> WorkerView {
  worker = access.worker(caller, name)
  database.read(request, state => view(state, worker))
}

pub fn view(state: State, worker: Worker) -> WorkerView {
  allowance = state.allowance(worker.id)
  WorkerView {
    name: worker.name,
    has_left: worker.has_left,
    earned: allowance.earned,
    used: allowance.used,
    expired: allowance.expired(),
    remaining: allowance.remaining(),
  }
}

pub data SeasonRow is Json { season: Season, row: Flat<Row> }

fn list_seasons(
  caller: SignedIn<Text>,
  request: Request,
  name: Str,
  wanted: Wanted,
) -> Page<SeasonRow> {
  worker = access.worker(caller, name)
  database.read(request, state => statement(state, worker, wanted))
}

pub fn statement(state: State, worker: Worker, wanted: Wanted) -> Page<SeasonRow> {
  allowance = state.allowance(worker.id)
  paging.count_down(allowance.open_season(), wanted, season => {
    SeasonRow { season, row: Flat(allowance.row(season)) }
  })
}
