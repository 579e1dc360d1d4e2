// The route that lists a property's amendments. It's a PATCH that records each of them.
import error
import json { Json }
import server/http { Request }
import server/verbs { Verbs }
import ./access { Steward }
import ./grid { Grid }
import ./land { RevisitDays, Setup, SightMeters, Terms }
import ./paging { Paging }
import ./seasons { Season }
import ./state { database, Amendment }

pub fn add_routes(edit router: http.Router<Text>) {
  router.read("GET /properties/:id/amendments", list)
}

data SetupView {
  revisit_days: RevisitDays,
  sight_meters: SightMeters,
  closed_season: Season?,
  grid: Grid,
}

SetupView is Json { writes_null = true }

fn view_of_side(side: Setup) -> SetupView {
  Terms { revisit_days, sight_meters, closed_season } = side.terms
  SetupView { revisit_days, sight_meters, closed_season, grid: side.grid }
}

data AmendmentView { by: Text, at: Moment, before: SetupView, after: SetupView }

fn view(amendment: Amendment) -> AmendmentView {
  Amendment { by, at, before, after, .. } = amendment
  AmendmentView { by, at, before: view_of_side(before), after: view_of_side(after) }
}

data AmendmentList { amendments: List<AmendmentView>, next: Text? }
AmendmentList is Json { writes_null = true }

fn list(_: Steward, request: Request, id: Str, paging: Paging) -> AmendmentList {
  database.read(request, state => {
    _ = error.found(state.properties.get(id))
    page =
      state.amendments_of(id).page(paging.from, paging.limit, (_, amendment) => view(amendment))
    AmendmentList { amendments: page.items, next: page.next }
  })
}
