// Band plans that limit the sync offset. test/misuse.sh tries a negative limit.
import raster { Answer, Hertz, Licenses, Rasters }
import ./helpers {
  answer_for, everything, limited, mhz, mid_band, plain, rare, shifted, thin, top, wide,
}

fn list_for(rasters: Rasters) -> List<Hertz> {
  mid_band().legal_centers(wide, rasters, 3300 * mhz, 3800 * mhz)
}

test "an offset may equal the limit, but not pass it" {
  expect answer_for(mid_band(), 3_460_830_000, wide, each(plain, limited(30_000), limited(top)))
    == Answer { verdict: :accepted, sync_offset: 30_000 }
  expect answer_for(mid_band(), 3_460_830_000, wide, limited(each(29_999, 0)))
    == Answer { verdict: :too_far_from_sync, sync_offset: 30_000 }
  expect answer_for(mid_band(), 3_460_800_000, wide, limited(0))
    == Answer { verdict: :accepted, sync_offset: 0 }
}

test "a carrier that fails another rule keeps that verdict" {
  expect answer_for(mid_band(), 3_460_810_000, wide, limited(0))
    == Answer { verdict: :off_raster, sync_offset: 10_000 }
  expect answer_for(mid_band(), 3_450_030_000, wide, limited(0))
    == Answer { verdict: :unlicensed_edge(:lower), sync_offset: 690_000 }
  expect answer_for(mid_band(), 3_480_030_000, wide, limited(0))
    == Answer { verdict: :unlicensed_edge(:upper), sync_offset: 510_000 }
  expect answer_for(mid_band(), 3_555_000_000, wide, limited(0))
    == Answer { verdict: :crosses_gap(:lower), sync_offset: 600_000 }
}

test "a limit of half a sync step or more rules nothing out" {
  expect list_for(plain).size == 887
  expect list_for(limited(each(720_000, top))) == list_for(plain)
  expect list_for(limited(719_999)).size == 868
}

test "a list obeys the limit" {
  (limit, size, first, last) =
    each((90_000, 124, 3_452_070_000, 3_658_170_000), (0, 18, 3_452_160_000, 3_658_080_000))
  centers = list_for(limited(limit))
  expect centers.size == size and centers.first() == first and centers.last() == last
  expect centers == list_for(plain).filter(center => plain.sync_offset(center) <= limit)
}

test "a list's limit is measured from the sync origin" {
  expect list_for(shifted(9_999)).is_empty()
  expect list_for(shifted(10_000)).size == 18
}

test "a list passes over billions of centers that the limit rules out" {
  centers = Licenses<8>.load(everything).legal_centers(thin, rare, 0, top)
  expect centers
    == List.filled_by(9, i => 500_000_007_500_000_028 + i * 1_000_000_007 * 1_000_000_009)
  expect centers.last() == 8_500_000_135_500_000_532
}

test "a list with a limit goes right up to the last center that fits" {
  rasters = Rasters { origin: top, channel_step: 1, sync_step: top, sync_limit: 2 }
  expect Licenses<1>.load(everything).legal_centers(thin, rasters, 0, top)
    == [1, 2, top - 2, top - 1]
}
