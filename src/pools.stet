// Finds the delay that each pool's frames show together, on all cores.
import cores
import ./measure { Measurement, Search }
import ./meter { Meter }
import ./movement
import ./overlay { Overlay }
import ./recording { Recording }

// `pools` has each one's frames.
pub fn measure_all(source: Recording, search: Search, pools: [List<Size>]) -> List<Measurement?> {
  claim never uses files except [files.read]

  // If there aren't enough to go round, the cores share the adding up of each.
  if pools.count(pool => pool.size >= 2) < cores.count() {
    pools.map(pool => measure_pool(source, search, pool))
  } else {
    cores.map(pools, pool => measure_pool(source, search, pool))
  }
}

fn measure_pool(source: Recording, search: Search, pool: [Size]) -> Measurement? {
  claim if succeeds and pool.size < 2 { result is none }

  if pool.size < 2 { return none }
  var overlay = Overlay(source, pool, search.unused_margin())
  var rest = search
  while not rest.channels.is_empty() {
    var meter = Meter(rest, overlay.rows(), source.format.channels)
    shown = try meter.measure_whole(edit overlay)
    if not movement.explains(shown, source, overlay.frames) { return shown.measurement }

    // What's in another channel may be still.
    rest.channels.retain(channel => channel != shown.channel)
  }

  none
}
