// The route that divides a property among new owners.
import error
import json { Json }
import server/http { Created, Reply, Request, Response, Staff }
import server/verbs { Verbs }
import ./days
import ./grid { Spot }
import ./land { BadDivision }
import ./properties { PropertyView }
import ./state { database, Division, Name, Property, Standing }

pub const max_parcels = 200

pub fn add_routes(edit router: http.Router<Text>) {
  router.with(http.Options { max_body: 2_000_000 }, group => {
    group.write("POST /properties/:id/division", divide)
  })
}

data NewParcel { name: Name, owner: Name, cells: List<Spot> }
type NewParcels = List<NewParcel> where it.size <= max_parcels
data NewDivision is Json { parcels: NewParcels }

data Divided is Json { parcels: List<PropertyView> }

fn divide(caller: Staff<Text>, request: Request, id: Str, new: NewDivision) -> Response {
  database.write(request, caller, (state, tx) => {
    whole = error.found(state.properties.get(id))
    shares = new.parcels.map(parcel => Set.of(parcel.cells))
    lands = whole.land().divide(shares) catch BadDivision(e) { fail division_error(e) }

    var ids = List<Text>(), views = List<PropertyView>()
    for i, land in lands {
      NewParcel { name, owner, .. } = new.parcels[i]
      parcel = Property { name, owner, root: whole.root, parent: id, standing: :monitored(land) }
      parcel_id = tx.new_id()
      views.push(properties.view(parcel_id, parcel, days.today(tx.now)))
      state.properties.insert(parcel_id, parcel)
      ids.push(parcel_id)
    }

    standing = Standing.divided(Division { at: tx.now, parcels: ids })
    state.properties.put(id, Property { ..whole, standing })
    Created(Divided { parcels: views }).respond()
  })
}

fn division_error(problem: BadDivision) -> error.Error {
  reason: error.Sentence = match problem {
    :too_few => "a division needs at least two parcels"
    :empty_parcel => "each parcel needs at least one cell"
    :not_mapped(spot) => "column {spot.column}, row {spot.row} isn't in this property"
    :left_out(spot) => "column {spot.column}, row {spot.row} isn't in any parcel"
    :shared(spot) => "column {spot.column}, row {spot.row} is in more than one parcel"
  }

  error.with_field(error.bad_request(reason), "parcels")
}
