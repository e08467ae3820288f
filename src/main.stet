// GAUGE_KEY=SECRET floodcast --listen HOST:PORT --ground FILE --map FILE [--data FOLDER]
//
// A UDP server that turns upstream river readings into a village's expected flood time and depth.
// README.md describes the protocol.
import cli
import io
import net
import serving
import settings
import tasks
import server/config
import server/saved_state
import ./district { District }
import ./grid
import ./map_file { MapFile }
import ./reports
import ./server
import ./state { database }

const min_key_size = 16

// The saved readings change only by way of the function that checks a report's signature.
claim never uses saved_state.Database.change except [reports.accept]

// The key is read only to check its length, and to check a signature.
claim never uses settings.Secret.expose except [gauge_key, reports.signed_part]

data Options is cli.Cli {
  listen: net.Address,  // where to receive datagrams
  ground: cli.File,     // the ground's heights, as an ESRI ASCII grid
  map: cli.File,        // the river and what's built around it, as JSON
  data: cli.File?,      // the folder that holds the readings (data by default)
}

// Anyone who sees one signed report could guess a short key.
fn gauge_key() -> settings.Secret {
  if settings.secret("GAUGE_KEY") is some(key) and key.expose().size >= min_key_size { return key }
  fail config.exit_error(2, "GAUGE_KEY has to be a secret of at least {min_key_size} bytes")
}

fn load_district(options: Options) -> District {
  map = settings.json_file<MapFile>(options.map.path())
  District(grid.parse(io.read_text(options.ground.path())), map) catch e {
    fail config.exit_error(2, "can't use the map: {e}")
  }
}

fn serve_until_stopped(address: net.Address, setup: server.Setup) {
  _serving = serving.begin()
  socket = net.listen_udp(address.host, address.port)
  Console.line("listening on {address}")
  was_told_to_stop =
    tasks.cancel_when(() => server.serve(socket, setup), () => { _ = Signal.wait_for_term() })
  if not was_told_to_stop { fail config.exit_error(1, "the socket failed") }
}

// The exit code is 2 for a bad setting, 3 if the data is in use, 4 if it's damaged, and 1 for any
// other failure.
fn main() {
  options = cli.read<Options>("floodcast")
  setup = server.Setup { key: gauge_key(), district: load_district(options) }
  data: Path = options.data?.path() else "data"
  with saved_state.Store = database.open_in(data) {
    database.upkeep().run(() => serve_until_stopped(options.listen, setup))
  }
}
