// The routes that record, show and withdraw visits.
import error
import json { Json }
import time
import server/http { Created, Reply, Request, Response, Staff }
import server/verbs { Verbs }
import ./access { caller_name, Steward }
import ./days { Day }
import ./grid { Footprint, Spot }
import ./land { Evidence, Survey }
import ./paging { Paging }
import ./room
import ./sight { Route }
import ./state { already_divided, database, Notes, Reason, StaleSurvey, Stamp, Visit, Withdrawal }

pub const max_points = 20_000
pub const max_photographs = 5_000

pub fn add_routes(edit router: http.Router<Text>) {
  router.read("GET /properties/:id/visits", list)
  router.read("GET /visits/:id", show)

  // This looks through every other visit to the same land.
  router.with(http.Options { cpu: 10s }, group => {
    group.write("POST /visits/:id/withdrawal", withdraw)
  })

  // The longest walk on the largest map takes seconds. A time limit lets it outlast the CPU limit.
  router.with(http.Options { max_body: 2_000_000, time_limit: 120s }, group => {
    group.write("POST /properties/:id/walks", add_walk)
    group.write("POST /properties/:id/flights", add_flight)
  })
}

pub type Method = walk | aerial

pub data VisitView is Json {
  id: Text,
  property: Text,
  date: time.Date,
  method: Method,
  steward: Text,
  reported_at: Moment,
  notes: Text,
  credited_count: Int,
  withdrawal: WithdrawalView?,
}

pub data WithdrawalView { by: Text, at: Moment, reason: Text }

pub fn view(id: Str, visit: Visit) -> VisitView {
  VisitView {
    id,
    property: visit.property,
    date: days.date_of(visit.sighting.day),
    method: match visit.evidence {
      :walk(_) => :walk
      :aerial(_) => :aerial
    },
    steward: visit.steward,
    reported_at: visit.reported_at,
    notes: visit.notes,
    credited_count: visit.sighting.spots.size,
    withdrawal: visit.withdrawal.map((Withdrawal { by, at, reason }) => WithdrawalView {
      by,
      at,
      reason,
    }),
  }
}

data VisitDetails is Json {
  visit: VisitView,
  credited: List<Spot>,
  routes: List<Route>? = none,
  photographs: List<Footprint>? = none,
}

fn show(_: Steward, request: Request, id: Str) -> VisitDetails {
  database.read(request, state => {
    visit = error.found(state.visits.get(id))
    details = VisitDetails { visit: view(id, visit), credited: visit.sighting.spots.keys() }
    match visit.evidence {
      :walk(routes) => VisitDetails { ..details, routes }
      :aerial(photographs) => VisitDetails { ..details, photographs }
    }
  })
}

data VisitList { visits: List<VisitView>, next: Text? }
VisitList is Json { writes_null = true }

// A parcel also lists any other visit that was credited with a cell that it has now.
fn list(_: Steward, request: Request, id: Str, paging: Paging) -> VisitList {
  database.read(request, state => {
    property = error.found(state.properties.get(id))
    page = state.visits_around(property.root).page(paging.from, paging.limit, (visit_id, visit) => {
      is_listed = visit.property == id
        or (property.standing is :monitored(land)
          and visit.sighting.spots.any(spot => land.cells.has(spot)))
      if is_listed { some(view(visit_id, visit)) } else { none }
    })

    VisitList { visits: page.items, next: page.next }
  })
}

// Nothing is credited for the way from the end of one route to the start of the next.
type Routes = List<Route>
  where not it.is_empty() and it.flat_map(route => route).size <= max_points,
    "must have 1 to 20,000 points in all"

data NewWalk is Json { date: time.Date, routes: Routes, notes: Notes = "" }

fn add_walk(steward: Steward, request: Request, id: Str, new: NewWalk) -> Response {
  add_visit(steward, request, id, new.date, new.notes, :walk(new.routes))
}

type Photographs = List<Footprint> where 1 <= it.size <= max_photographs
data NewFlight is Json { date: time.Date, photographs: Photographs, notes: Notes = "" }

fn add_flight(steward: Steward, request: Request, id: Str, new: NewFlight) -> Response {
  add_visit(steward, request, id, new.date, new.notes, :aerial(new.photographs))
}

data Recorded is Json { visit: VisitView, next_visit_by: time.Date, overdue_count: Int }

fn add_visit(
  steward: Steward,
  request: Request,
  id: Str,
  date: time.Date,
  notes: Str,
  evidence: Evidence,
) -> Response {
  day = days.past_day("date", date, Clock.now())

  // This repeats only if staff have just changed the sight distances, the grid or the cells.
  loop {
    surveyed = measure(request, id, day, evidence)
    return save_visit(steward, request, id, notes, surveyed) catch e {
      if e.client_code() == "stale_survey" { continue }
      fail e
    }
  }
}

fn save_visit(
  steward: Steward,
  request: Request,
  id: Str,
  notes: Str,
  surveyed: Survey?,
) -> Response {
  room.write(request, steward.caller, (state, tx) => {
    survey = surveyed else fail already_divided()
    stamp = Stamp(edit tx, id)
    (visit, land) = state.add_visit(stamp, notes, survey) catch StaleSurvey(_) {
      tx.rollback()  // Without this, the request couldn't try another write.
      fail error.conflict(code: "stale_survey")
    }

    if state.is_over_limit(visit, tx.role) {
      fail error.new(
        429,
        "you've reported too much today, so send it tomorrow",
        code: "daily_limit",
      )
    }

    reply = Recorded {
      visit: view(stamp.record_id, visit),
      next_visit_by: days.date_of(land.deadline()),
      overdue_count: land.overdue(days.today(tx.now)).size,
    }

    Created(reply).respond()
  })
}

// A long walk on a large map takes too long to work out while other writers wait.
pub fn measure(request: Request, id: Str, day: Day, evidence: Evidence) -> Survey? {
  database.read(request, state => {
    match error.found(state.properties.get(id)).standing {
      :monitored(land) => some(Survey(land, day, evidence))
      :divided(_) => none  // The write refuses this, unless it's a retry of one that was saved.
    }
  })
}

data NewWithdrawal is Json { reason: Reason }

pub fn withdraw(caller: Staff<Text>, request: Request, id: Str, new: NewWithdrawal) -> Response {
  database.write(request, caller, (state, tx) => {
    withdrawal = Withdrawal { by: caller_name(tx), at: tx.now, reason: new.reason }
    http.json_of(200, view(id, state.withdraw(id, withdrawal)))
  })
}
