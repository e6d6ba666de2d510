// Checking a retune: which verdict it gets, and which edge is named.
import raster { Answer, Channel, Licenses }
import ./helpers {
  answer_for, any_center, block, every_ten, everything, limited, mid_band, narrow, narrow_odd,
  plain, small_band, top, wide,
}

test "an edge may sit on a run's boundary, but not one hertz past it" {
  expect answer_for(small_band(), each(112, 287, 313, 387), narrow, any_center).verdict == :accepted
  expect answer_for(small_band(), 111, narrow, any_center).verdict == :unlicensed_edge(:lower)
  expect answer_for(small_band(), 388, narrow, any_center).verdict == :unlicensed_edge(:upper)
}

test "a carrier may cross from one block to another that touches it" {
  expect answer_for(small_band(), 200, narrow, any_center).verdict == :accepted
}

test "a gap of one hertz stops a carrier, and the edge beyond it is named" {
  expect answer_for(small_band(), each(288, 300), narrow, any_center).verdict
    == :crosses_gap(:upper)
  expect answer_for(small_band(), each(301, 312), narrow, any_center).verdict
    == :crosses_gap(:lower)
}

test "if gaps cut both edges off from the center, the lower edge is named" {
  licenses = Licenses<4>.load([block(100, 145), block(146, 155), block(156, 200)])
  expect answer_for(licenses, 150, narrow_odd, any_center)
    == Answer { verdict: :crosses_gap(:lower), sync_offset: 50 }
  expect narrow_odd.edge(:lower, 150) == 137
}

test "the half hertz of an odd bandwidth counts" {
  odd = Channel { bandwidth: 21, lower_guard: 0, upper_guard: 0 }
  expect answer_for(small_band(), each(111, 389), odd, any_center).verdict == :accepted
  expect answer_for(small_band(), 110, odd, any_center).verdict == :unlicensed_edge(:lower)
  expect answer_for(small_band(), 390, odd, any_center).verdict == :unlicensed_edge(:upper)
}

test "an edge that's half a hertz outside a block is unlicensed" {
  odd = Channel { bandwidth: 21, lower_guard: 0, upper_guard: 0 }
  expect answer_for(small_band(), each(311, 411), odd, any_center).verdict
    == :unlicensed_edge(:lower)
  expect answer_for(small_band(), 290, odd, any_center).verdict == :unlicensed_edge(:upper)
}

test "an unlicensed edge is reported rounded outward, even below zero" {
  expect answer_for(small_band(), 386, narrow_odd, any_center).verdict == :accepted
  expect answer_for(small_band(), 387, narrow_odd, any_center).verdict == :unlicensed_edge(:upper)
  expect narrow_odd.edge(:upper, 387) == 401
  expect answer_for(small_band(), 5, narrow_odd, any_center).verdict == :unlicensed_edge(:lower)
  expect narrow_odd.edge(:lower, 5) == -8
}

test "with no licenses, the lower edge is the first to fail" {
  expect answer_for(Licenses<4>.load([]), 200, narrow, any_center).verdict
    == :unlicensed_edge(:lower)
}

test "edges below zero or past the largest Int are refused" {
  licenses = Licenses<4>.load(everything)
  huge = Channel { bandwidth: top, lower_guard: top, upper_guard: top }
  expect answer_for(licenses, each(12, top - 13), narrow, any_center).verdict == :accepted
  expect answer_for(licenses, 11, narrow, any_center).verdict == :unlicensed_edge(:lower)
  expect answer_for(licenses, top - 12, narrow, any_center).verdict == :unlicensed_edge(:upper)
  expect answer_for(licenses, each(0, top), huge, any_center).verdict == :unlicensed_edge(:lower)
}

test "the raster is the first rule, and nothing is left of an earlier answer" {
  licenses = small_band()
  var answer = Answer {}
  expect answer.verdict == :unchecked
  licenses.check(155, narrow, every_ten, edit answer)
  expect answer == Answer { verdict: :accepted, sync_offset: 50 }
  licenses.check(504, narrow, every_ten, edit answer)
  expect answer == Answer { verdict: :off_raster, sync_offset: 1 }
}

test "an offset may equal the limit, but not pass it" {
  expect answer_for(mid_band(), 3_460_830_000, wide, each(plain, limited(30_000), limited(top)))
    == Answer { verdict: :accepted, sync_offset: 30_000 }
  expect answer_for(mid_band(), 3_460_830_000, wide, limited(each(29_999, 0)))
    == Answer { verdict: :too_far_from_sync, sync_offset: 30_000 }
  expect answer_for(mid_band(), 3_460_800_000, wide, limited(0))
    == Answer { verdict: :accepted, sync_offset: 0 }
}

// Each of these is too far from a sync point as well.
test "a carrier that fails another rule keeps that verdict" {
  expect answer_for(mid_band(), 3_460_810_000, wide, limited(0))
    == Answer { verdict: :off_raster, sync_offset: 10_000 }
  expect answer_for(mid_band(), 3_450_030_000, wide, limited(0))
    == Answer { verdict: :unlicensed_edge(:lower), sync_offset: 690_000 }
  expect answer_for(mid_band(), 3_480_030_000, wide, limited(0))
    == Answer { verdict: :unlicensed_edge(:upper), sync_offset: 510_000 }
  expect answer_for(mid_band(), 3_555_000_000, wide, limited(0))
    == Answer { verdict: :crosses_gap(:lower), sync_offset: 600_000 }
}
