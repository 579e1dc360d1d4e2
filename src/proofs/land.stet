// Why no two parcels have the same cell.
part of land

proof fn only_one_share_has(shares: [Set<Spot>], spot: Spot, i: Int, j: Int) {
  require 0 <= i < j < shares.size, shares.count(share => share.has(spot)) == 1
  claim not (shares[i].has(spot) and shares[j].has(spot))
}
