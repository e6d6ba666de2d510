// Listing the legal centers in a band.
import raster { Hertz, Licenses, Rasters }
import ./helpers {
  any_center, block, every_ten, everything, limited, mhz, mid_band, narrow, plain, rare, shifted,
  small_band, thin, top, wide,
}

test "a band's list has each run's centers, and includes the band's ends" {
  licenses = small_band()
  expect licenses.legal_centers(narrow, every_ten, 265, 325) == [265, 275, 285, 315, 325]
  expect licenses.legal_centers(narrow, every_ten, 266, 324) == [275, 285, 315]
  expect licenses.legal_centers(narrow, every_ten, 0, top).size == 26
}

test "a band that's unlicensed or backward has no centers" {
  (from, to) = each((500, 900), (286, 314), (325, 265))
  expect small_band().legal_centers(narrow, every_ten, from, to).is_empty()
}

test "listing passes over unlicensed spectrum, right up to the largest Int" {
  licenses = Licenses<2>.load([block(0, 25), block(top - 26, top)])
  expect licenses.legal_centers(narrow, any_center, 0, top) == [12, top - 14, top - 13]
  sparse = Rasters { origin: top - 13, channel_step: top, sync_step: 1 }
  expect licenses.legal_centers(narrow, sparse, 0, top) == [top - 13]
}

fn list_for(rasters: Rasters) -> List<Hertz> {
  mid_band().legal_centers(wide, rasters, 3300 * mhz, 3800 * mhz)
}

test "a limit of half a sync step or more rules nothing out" {
  expect list_for(plain).size == 887
  expect list_for(limited(each(720_000, top))) == list_for(plain)
  expect list_for(limited(719_999)).size == 868
}

test "a list obeys the limit" {
  (limit, size, first, last) =
    each((90_000, 124, 3_452_070_000, 3_658_170_000), (0, 18, 3_452_160_000, 3_658_080_000))
  centers = list_for(limited(limit))
  expect centers.size == size and centers.first() == first and centers.last() == last
  expect centers == list_for(plain).filter(center => plain.sync_offset(center) <= limit)
}

test "a list's limit is measured from the sync origin" {
  expect list_for(shifted(9_999)).is_empty()
  expect list_for(shifted(10_000)).size == 18
}

test "a band may be listed in parts, each starting one hertz above the last" {
  lower = mid_band().legal_centers(wide, limited(0), 3300 * mhz, 3_460_800_000)
  upper = mid_band().legal_centers(wide, limited(0), 3_460_800_001, 3800 * mhz)
  expect lower.size == 7 and lower.last() == 3_460_800_000
  expect upper.size == 11 and upper.first() == 3_462_240_000
  expect lower + upper == list_for(limited(0))
}

test "a list passes over billions of centers that the limit rules out" {
  centers = Licenses<8>.load(everything).legal_centers(thin, rare, 0, top)
  expect centers
    == List.filled_by(9, i => 500_000_007_500_000_028 + i * 1_000_000_007 * 1_000_000_009)
  expect centers.last() == 8_500_000_135_500_000_532
}

test "a list with a limit goes right up to the last center that fits" {
  rasters = Rasters { origin: top, channel_step: 1, sync_step: top, sync_limit: 2 }
  expect Licenses<1>.load(everything).legal_centers(thin, rasters, 0, top)
    == [1, 2, top - 2, top - 1]
}
