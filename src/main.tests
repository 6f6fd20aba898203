// Starting and stopping the broker. Its other scenes are in scenes/, with a file for each rule.
import server/scenarios { checkpoint, send_sigterm }
import ./scenes/helpers { sign_in, with_server }

with scenarios

test "a shutdown doesn't wait for an idle designer" {
  with_server(() => {
    sign_in("ann")
    since = checkpoint()
    send_sigterm()
    expect since.exit_codes() == [0]
    expect checkpoint().at - since.at < 1000
  })
}
