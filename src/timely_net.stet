// Connections that deliver what's written to them soon, or never.
//
// Left to itself, the kernel resends lost packets for many minutes, even after the program has
// died. A job could then reach the runner long after its class was masked.
import net
import sockets { Sockets }

// How long what's written may go unacknowledged, which the kernel keeps to even after a crash.
// This doesn't limit the wait for an answer.
const delivery_timeout = 5s

pub data TimelyNet {}

pub TimelyNet is Net {
  fn connect(self, host: net.Host, port: net.Port) -> Net.connect {
    attempt = Net.connect(host, port)
    :ok(connection) = attempt else return attempt
    if Sockets.set_option(connection, :user_timeout, :time(delivery_timeout)) is :failed(why) {
      Log.line("can't limit how long a connection resends lost packets: {why}")
      return :refused(:other)
    }

    attempt
  }

  forward listen, listen_as, accept, connect_public, read, write, write_pieces, write_counted
  forward read_some, peek, write_some, wait_for_any, wait_for_close, bytes_written, unacked_bytes
  forward peer_key, cancel_on_close, shutdown, cancel_holder, close, reset_on_close, is_open
  forward keep_open, attach_to_task
}
