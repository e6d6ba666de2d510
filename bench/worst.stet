// Times the slowest searches that we know of, and exits with 1 if one in a table of 8 blocks takes
// a millisecond. test/speed.sh runs it.
import raster { Answer, Block, Channel, Found, Hertz, Licenses, Rasters }
import extra/timing

const top = Int.max_value()
const thin = Channel { bandwidth: 2, lower_guard: 0, upper_guard: 0 }

// These meet 9 times in all the frequencies that there are.
const rare = Rasters {
  origin: 0,
  channel_step: 1_000_000_007,
  sync_step: 1_000_000_009,
  sync_origin: 1,
  sync_limit: 0,
}

// Neighboring Fibonacci numbers take the most passes, and much larger ones would leave a run too
// few centers to need them. These rasters meet only at 0 Hz, where no carrier fits.
const slowest = Rasters {
  origin: 0,
  channel_step: 2_971_215_073,
  sync_step: 4_807_526_976,
  sync_limit: 0,
}

// These meet only at 1 Hz. So a search from 2 Hz up looks at every run, and can then go home there.
const slowest_home = Rasters { ..slowest, origin: 1 }

fn fall_back<n>(licenses: Licenses<n>, rasters: Rasters) -> Found {
  licenses.nearest_center(top / 3, thin, rasters, 2, top, :either, home: 1)
    else panic("a check accepts this home center")
}

// Divides all the frequencies that there are into n runs.
fn wide_runs<n>() -> Licenses<n> {
  width = top / n
  Licenses<n>.load(List.filled_by(n, i => Block { low: i * width, high: (i + 1) * width - 1 }))
}

fn main() -> u8 {
  one_run = Licenses<8>.load([Block { low: 0, high: top }])
  (small, medium, large) = (wide_runs<8>(), wide_runs<64>(), wide_runs<4096>())
  rares = timing.inputs([rare])
  slowests = timing.inputs([slowest])
  homes = timing.inputs([slowest_home])
  options = timing.Options { time_per_case: 100ms, rounds: 20 }

  limited = timing.run(options, (edit bench) => {
    bench.time("rare, check", rares, rasters => {
      var answer = Answer {}
      one_run.check(500_000_007_500_000_028, thin, rasters, edit answer)
      answer
    })

    bench.time("rare, up", rares, rasters => one_run.nearest_center(0, thin, rasters, 0, top, :up))
    bench.time(
      "rare, down",
      rares,
      rasters => one_run.nearest_center(top, thin, rasters, 0, top, :down),
    )
    bench.time("rare, list", rares, rasters => one_run.legal_centers(thin, rasters, 0, top))
    bench.time(
      "slowest, 8 blocks",
      slowests,
      rasters => small.nearest_center(top / 3, thin, rasters, 0, top, :either),
    )
    bench.time("fallback, 8 blocks", homes, rasters => fall_back(small, rasters))
  })

  larger = timing.run(options, (edit bench) => {
    bench.time(
      "slowest, 64 blocks",
      slowests,
      rasters => medium.nearest_center(top / 3, thin, rasters, 0, top, :either),
    )
    bench.time(
      "slowest, 4096 blocks",
      slowests,
      rasters => large.nearest_center(top / 3, thin, rasters, 0, top, :either),
    )
    bench.time("fallback, 4096 blocks", homes, rasters => fall_back(large, rasters))
  })

  Console.print(limited.text())
  Console.print(larger.text())
  if limited.cases.all(case => case.median() < 1_000_000.0) { 0 } else { 1 }
}
