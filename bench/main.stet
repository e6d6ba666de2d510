// Times loading, checking, searching and listing. Build it with optimization, as README.md says.
import random
import raster { Answer, Block, Channel, Hertz, Licenses, Rasters }
import extra/timing

const mhz = 1_000_000
const rasters = Rasters { origin: 0, channel_step: 100_000, sync_step: 1_440_000 }
const limited = Rasters { ..rasters, sync_limit: 90_000 }
const channel = Channel { bandwidth: 5 * mhz, lower_guard: 250_000, upper_guard: 250_000 }

// No two touch, and the highest comes first, which is the slowest order to load.
fn blocks(count: Size) -> List<Block> {
  List.filled_by(count, i => Block {
    low: (count - i) * 25 * mhz,
    high: ((count - i) * 25 + 20) * mhz,
  })
}

fn time_table<n>() {
  given = blocks(n)
  licenses = Licenses<n>.load(given)
  var rng = random.new(1)
  top = (n + 1) * 25 * mhz
  centers: List<Hertz> = List.filled_by(1 << 16, _ => rng.below(top / 100_000) * 100_000)
  retunes = timing.inputs(centers)
  tables = timing.inputs([given])
  bands = timing.inputs<Hertz>([top])
  count = licenses.legal_centers(channel, rasters, 0, top).size
  fewer = licenses.legal_centers(channel, limited, 0, top).size

  report = timing.run((edit bench) => {
    bench.time("check, {n} blocks", retunes, center => {
      var answer = Answer {}
      licenses.check(center, channel, rasters, edit answer)
      answer
    })

    bench.time(
      "search",
      retunes,
      wanted => licenses.nearest_center(wanted, channel, rasters, 0, top, :either),
    )
    bench.time(
      "search with a limit",
      retunes,
      wanted => licenses.nearest_center(wanted, channel, limited, 0, top, :either),
    )
    bench.time("load", tables, table => Licenses<n>.load(table).runs().size)
    bench.time("list {count} centers", bands, to => licenses.legal_centers(channel, rasters, 0, to))
    bench.time(
      "list {fewer} with a limit",
      bands,
      to => licenses.legal_centers(channel, limited, 0, to),
    )
  })

  Console.print(report.text())
}

fn main() {
  time_table<8>()
  time_table<64>()
  time_table<4096>()
}
