// The route that divides a property among new owners.
import error
import json { Json }
import server/http { Created, Reply, Request, Response, Staff }
import server/verbs { Verbs }
import ./days
import ./grid { Spot }
import ./land { BadDivision }
import ./properties { PropertyView }
import ./room
import ./state { Name, Share }

pub const max_parcels = 200

pub fn add_routes(edit router: http.Router<Text>) {
  router.with(http.Options { max_body: 2_000_000 }, group => {
    group.write("POST /properties/:id/division", divide)
  })
}

data NewParcel { name: Name, owner: Name, cells: List<Spot> }
type NewParcels = List<NewParcel> where it.size <= max_parcels
data NewDivision is Json { parcels: NewParcels }

data Divided is Json { parcels: List<PropertyView> }

fn divide(caller: Staff<Text>, request: Request, id: Str, new: NewDivision) -> Response {
  room.write(request, caller, (state, tx) => {
    shares = new.parcels.map((NewParcel { name, owner, cells }) => {
      Share { id: tx.new_id(), name, owner, spots: Set.of(cells) }
    })

    state.divide(id, shares, tx.now) catch BadDivision(e) { fail division_error(e) }
    views = shares.map(share => {
      parcel = state.properties.get(share.id) else panic("it has just been added")
      properties.view(share.id, parcel, days.today(tx.now))
    })

    Created(Divided { parcels: views }).respond()
  })
}

fn division_error(problem: BadDivision) -> error.Error {
  reason: error.Sentence = match problem {
    :too_few => "a division needs at least two parcels"
    :empty_parcel => "each parcel needs at least one cell"
    :not_mapped(spot) => "column {spot.column}, row {spot.row} isn't in this property"
    :left_out(spot) => "column {spot.column}, row {spot.row} isn't in any parcel"
    :shared(spot) => "column {spot.column}, row {spot.row} is in more than one parcel"
  }

  error.with_field(error.bad_request(reason), "parcels")
}
