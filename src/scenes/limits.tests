// That a delegation's limits stay secret, and that its margin lasts.
import server/scenarios { checkpoint, power_loss }
import ../main { expect_refusal, receive, restart, send, Start, with_relay }

with scenarios

test "a limit isn't sent to anyone or logged, even from a line that's refused" {
  with_relay(() => {
    since = checkpoint()
    package = "catch 111111111-777777777 season 1 share 33333333"
    heard = [
      send("a", "submit {package} and more"),
      send("a", "submit {package}"),
      send("b", "submit catch 1-999999999 season 1 share 0"),
      send("b", "amend 1 draft 1 catch 9 season 1 shares a=0 b=9"),
      send("b", "show 1"),
      send("a", "status"),
    ].join("\n")
    expect heard.contains("invited") and heard.contains("declined")
    for limit in ["111111111", "777777777", "33333333"] {
      expect not heard.replace(",", "").contains(limit) and not since.was_logged(limit)
    }
  })
}

// Returns the lowest catch at which b, asking for nothing, gets a room. It leaves each room
// before it tries again.
fn lowest_catch_with_a_room() -> Int {
  var too_low = 399_999, enough = 600_001
  while enough - too_low > 1 {
    total_catch = (too_low + enough) / 2
    reply = send("b", "submit catch {total_catch} season 1 share 0")
    expect reply.starts_with("ok")
    if reply.cut_text(" room ").1 is some(rest) {
      expect send("b", "leave {rest.cut(' ').0}").starts_with("ok")
      enough = total_catch
    } else {
      too_low = total_catch
    }
  }

  expect send("b", "withdraw") == "ok"
  enough
}

test "a margin outlasts new packages, a withdrawal and a power failure" {
  how = Start { margin: 50, flags: "--revisions 200" }
  with_relay(how, () => {
    submission = "submit catch 400000-600000 season 1 share 400000"
    expect send("a", submission) == "ok revisions 199"
    guarded_share = lowest_catch_with_a_room()
    expect 400_001 <= guarded_share <= 600_000

    _ = receive("a")
    expect send("a", "withdraw") == "ok"
    expect send("a", submission) == "ok revisions 198"
    expect lowest_catch_with_a_room() == guarded_share

    power_loss()
    restart(how)
    expect lowest_catch_with_a_room() == guarded_share

    expect_refusal(Start { margin: 10 }, "began with --margin 50,")
  })
}
