// Dividing land into parcels.
part of land

pub type BadDivision = too_few | empty_parcel | not_mapped(Spot) | left_out(Spot) | shared(Spot)

pub spec fn are_fair_shares(land: Land, shares: [Set<Spot>]) -> Bool {
  shares.size >= 2
    and every share in shares {
      not share.is_empty() and every spot in share { land.cells.has(spot) }
    }
    and every spot, _ in land.cells { shares.count(share => share.has(spot)) == 1 }
}

// Returns a parcel for each share, in the same order.
pub fn Land.divide(self, shares: [Set<Spot>]) -> List<Land> {
  claim succeeds == are_fair_shares(self, shares)
  claim if succeeds {
    result.size == shares.size and every i, parcel in result {
      parcel.grid == @grid
        and parcel.monitored_from == @monitored_from
        and parcel.terms == @terms
        and every spot: Spot {
          parcel.cells.get(spot) == if shares[i].has(spot) { @cells.get(spot) } else { none }
        }
    }
  }

  // No cell is dropped or doubled, and no new owner gets more time.
  claim if succeeds {
    every spot, _ in @cells { result.count(parcel => parcel.cells.has(spot)) == 1 }
  }

  claim if succeeds {
    every i, a in result {
      every j, b in result {
        every spot, _ in a.cells { i == j or not b.cells.has(spot) }
      }
    }
  }

  claim if succeeds {
    every parcel in result {
      every spot, cell in parcel.cells {
        @cells.get(spot) is some(was) and time_runs_out(parcel, cell) == time_runs_out(self, was)
      }
    }
  }

  if shares.size < 2 { fail BadDivision.too_few }
  for share in shares {
    if share.is_empty() { fail BadDivision.empty_parcel }
    for spot in share {
      if not @cells.has(spot) { fail BadDivision.not_mapped(spot) }
    }
  }

  for spot, _ in @cells {
    owners = shares.count(share => share.has(spot))
    if owners == 0 { fail BadDivision.left_out(spot) }
    if owners > 1 { fail BadDivision.shared(spot) }
  }

  // This step only makes the proof quicker.
  prove every i in 0..shares.size {
    every j in i + 1..shares.size {
      every spot, _ in @cells { not (shares[i].has(spot) and shares[j].has(spot)) }
    }
  } by {
    only_one_share_has(shares, spot, i, j)
  }

  shares.map(share => Land {
    grid: @grid,
    monitored_from: @monitored_from,
    terms: @terms,
    cells: @cells.filter((spot, _) => share.has(spot)),
  })
}
