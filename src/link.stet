// Has the system end a connection whose client has dropped off the network. The client needn't do
// anything for that, since it's the client's machine that acknowledges what it's sent.
import net
import sockets { OptionValue, SocketOption }

// How long the client's machine may go without acknowledging anything. That starts again if it's
// sent a reply meanwhile, so a lost link can take twice this to notice. It also ends a connection
// that has had no room for its replies this long, and a client may stop reading for a minute.
const patience = 60s

// A blank line gets no reply. So if only the packets to the client are lost, all that shows is its
// machine resending that line, each time after twice as long, until one gap is longer than this. It
// can't be 40 s or less, which is when the next resend may come if a link is back after 20 s.
const patience_after_blank_line = 45s

pub type Link { socket: net.ConnId, was_line_blank: Bool = false }

pub fn watch(socket: net.ConnId) -> Link {
  set(socket, :user_timeout, :time(patience))

  // These give a silent client something to acknowledge.
  set(socket, :keepalive_idle, :time(10s))
  set(socket, :keepalive_interval, :time(5s))
  set(socket, :keepalive_probes, :number(10))
  Link { socket }
}

// Call this with each line that's read, before it's answered.
pub fn Link.note_line(edit self, line: Str) {
  if line.is_blank() == @was_line_blank { return }
  @was_line_blank = line.is_blank()
  set(
    @socket,
    :user_timeout,
    :time(if @was_line_blank { patience_after_blank_line } else { patience }),
  )
}

// Call this after each line, with how long that took to answer. A client's task can work for
// minutes without using its socket, if it has a backlog of slow calls with short replies.
pub fn Link.is_found_lost(self, work: Duration) -> Bool {
  work > 2ms and Net.peek(@socket) is :broken
}

fn set(socket: net.ConnId, option: SocketOption, value: OptionValue) {
  if Sockets.set_option(socket, option, value) is :failed(why) {
    Log.line("a lost link may go unnoticed, since {option.name} couldn't be set: {why.name}")
  }
}
