// Completed shifts, each of which adds to its worker's allowance.
import error
import json { Json }
import server/http { Created, Reply, Request, Response, SignedIn }
import server/verbs { Verbs }
import ./access { Manager }
import ./allowance { Amounts }
import ./paging { Page, Wanted }
import ./state { database, Shift, State }

pub fn add_routes(edit router: http.Router<Text>) {
  router.read("GET /workers/:name/shifts", list)
  router.write("POST /workers/:name/shifts", record)
  router.write("DELETE /workers/:name/shifts/:id", withdraw)
}

data ShiftView is Json { id: Text, start: Moment, end: Moment, earned: Amounts }

fn view(id: Str, shift: Shift) -> ShiftView {
  ShiftView { id, start: shift.start, end: shift.end, earned: shift.earned }
}

fn list(caller: SignedIn<Text>, request: Request, name: Str, wanted: Wanted) -> Page<ShiftView> {
  worker = access.worker_for_shifts(caller, name)
  database.read(request, state => {
    shifts = state.shifts.all_by(it => it.start).under(worker.id).reversed()
    paging.reply(shifts.page(wanted.from, wanted.limit, (id, shift) => view(id, shift)))
  })
}

// A worker's shifts never overlap each other, so only the last one to start before `end` can.
fn overlaps_another(state: State, worker: Str, start: Moment, end: Moment) -> Bool {
  earlier = state.shifts.all_by(it => it.start).under(worker).before((worker, end))
  earlier.reversed().limit(1).values().any(shift => shift.end > start)
}

data NewShift is Json { start: Moment, end: Moment }

fn record(caller: Manager, request: Request, name: Str, new: NewShift) -> Response {
  worker = access.managed_worker(caller, name)
  error.check(new.start < new.end <= new.start + 24h, "A shift ends within 24 hours of its start.")
  database.write(request, caller, (state, tx) => {
    if new.end > tx.now {
      fail error.conflict("The shift isn't over yet.", code: "not_completed")
    }

    if overlaps_another(state, worker.id, new.start, new.end) {
      fail error.conflict("The worker already has a shift at that time.", code: "overlap")
    }

    policy = state.policy()
    earned = Amounts { general: policy.general.per_shift, workwear: policy.workwear.per_shift }
    allowance = state.allowance(worker.id)
    season = allowance.open_season()
    shift = Shift { worker: worker.id, start: new.start, end: new.end, earned, season }
    id = tx.new_id()
    state.shifts.insert(id, shift)
    state.allowances.put(worker.id, allowance.with_shift(earned))
    Created(view(id, shift)).respond()
  })
}

// Takes back a shift that was recorded by mistake.
fn withdraw(caller: Manager, request: Request, name: Str, id: Str) -> Response {
  worker = access.managed_worker(caller, name)
  database.write(request, caller, (state, _) => {
    shift = error.found(state.shifts.get(id))
    if shift.worker != worker.id { fail error.not_found() }
    allowance = state.allowance(worker.id).without_shift(shift.season, shift.earned)
      else fail error.conflict("What that shift earned is already used.", code: "already_used")

    state.shifts.remove(id)
    state.allowances.put(worker.id, allowance)
    http.empty(204)
  })
}
