// Receives datagrams, and answers each one with at most one datagram.
import net
import settings
import tasks
import ./district { District }
import ./questions
import ./reports
import ./state { database }
import ./units

const max_request_size = 512

// What the operator gave the server when it started.
pub data Setup { key: settings.Secret, district: District }

data Datagram { sender: net.Peer, bytes: List<u8> }

// Returns none for anything but a request. Two servers that answered each other's errors would
// never stop.
fn respond(setup: Setup, request: [u8]) -> Text? {
  line = try request.utf8()
  command = try line.words().first()
  now = units.minute_of(Clock.now()) else panic("the clock is set between 1970 and 9999")
  match command.upper_ascii() {
    "WHEN" => questions.respond(line, setup.district, database.state(), now)
    "LEVEL" => reports.respond(line, setup.key, setup.district, now)
    else => none
  }
}

fn handle(socket: net.Socket, setup: Setup, datagram: Datagram) {
  reply = respond(setup, datagram.bytes) else return

  // If the reply is lost, the client asks again.
  _ = Udp.reply(socket, datagram.sender, reply)
}

fn next_datagram(socket: net.Socket) -> tasks.Next<Datagram> {
  var bytes = List<u8>()
  match Udp.receive(socket, edit bytes, max_request_size) {
    :ok(_, sender) => :ok(Datagram { sender, bytes })
    :refused | :timed_out => :not_yet
    :closed | :canceled | :malformed => :done
  }
}

// Gives each datagram a task of its own, so that none waits while another is saved. Returns true if
// it was canceled, and false if the socket failed.
pub fn serve(socket: net.Socket, setup: Setup) -> Bool {
  tasks.workers<Datagram>(
    limits: tasks.request_limits,
    () => next_datagram(socket),
    datagram => handle(socket, setup, datagram),
  )
  tasks.is_canceled()
}
