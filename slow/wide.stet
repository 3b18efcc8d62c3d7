// Runs the checks of test/wide.stet on servers of every even size from 26M to 64M, which takes
// about eight minutes.
//
//     stet build && PROGRAM=$PWD/tmp/main PORT=7421 stet run slow/wide.stet
import system
import ../test/harness { with_server }
import ../test/wide { check_closing, check_silencing }

fn main() {
  for megabytes in 26..=64 by 2 {
    memory = system.any_setting("{megabytes}M")
    with_server(memory, port => check_closing(port, cues: 15))
    with_server(memory, port => check_silencing(port))
    Console.print("{megabytes}M passed")
  }
}
