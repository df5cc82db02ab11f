// Several callers, closing, timeouts and shutdowns.
import net
import tasks
import server/listener
import server/scenarios { checkpoint, send_sigterm, wait, write_bytes }
import /test/late_caller { Ending, LateCaller, leave_design_unfinished, send_napkins }
import ./helpers { ask, set_up, with_server }

with scenarios

test "callers who work at once each have their own machine" {
  with_server(() => {
    replies = simulate(only: [], () => tasks.map_index(3, shop => {
      set_up("spool-{shop}", "COLOR gold; STITCH 0 0", "shop-{shop}")
      ask("START", "shop-{shop}")
    }))

    for shop, reply in replies {
      expect reply == "OK SWAP needle=1 remove=spool-{shop} load=gold next=1"
    }
  })
}

// ## Closing

test "a line that isn't a command, or is too long, closes the connection" {
  with_server(() => {
    unknown = write_bytes("a", "KNIT\nHOOP ROUND 1000\n", 1s)
    expect unknown.bytes() == "ERR unknown command\n"
    expect unknown.is_closed()

    long = write_bytes("b", "HOOP {"9".repeat(9000)}\n", 1s)
    expect long.bytes() == "ERR line a line may have 8192 bytes\n"
    expect long.is_closed()
  })
}

test "a line may have 8,192 bytes, and no more" {
  with_server(() => {
    expect ask("HOOP ROUND 1000".pad_end(8_192)) == "OK"

    long = write_bytes("shop", "{"HOOP ROUND 1000".pad_end(8_193)}\n", 1s)
    expect long.bytes() == "ERR line a line may have 8192 bytes\n"
    expect long.is_closed()
  })
}

test "a caller who stops sending partway through a design gets its earlier replies" {
  with_server(() => { expect leave_design_unfinished(scenarios.port) succeeds })
}

test "a caller may be idle for 15 minutes, but only for one partway through a design" {
  with_server(() => {
    expect ask("HOOP ROUND 1000", "idle") == "OK"
    expect not write_bytes("idle", "", 899s).is_closed()
    expect write_bytes("idle", "", 2s).is_closed()
    for unfinished in ["HOOP ROU", "DESIGN\nCOLOR red\n"] {
      expect not write_bytes(unfinished, unfinished, 59s).is_closed()
      expect write_bytes(unfinished, "", 2s).is_closed()
    }
  })
}

// ## Reading late

test "a caller who reads three reports 65 seconds late keeps them and its order" {
  with_server(() => {
    expect LateCaller { napkins: 3, delay: 65s }.call(scenarios.port) succeeds
  })
}

test "a caller who reads ten reports at 50 lines a second keeps them and its order" {
  with_server(() => {
    expect LateCaller { napkins: 10, slow_for: 150s }.call(scenarios.port) succeeds
  })
}

type Seconds = Int where 0 <= it < 900
type Napkins = Int where 1 <= it <= 3

test "a caller who reads its replies within 15 minutes loses none, however it spends them" (
  napkins: Napkins,
  ending: Ending,
  first: Seconds,
  second: Seconds,
) {
  delay = 1s * min(first, second)
  slow_for = 1s * max(first, second) - delay
  with_server(() => {
    expect LateCaller { napkins, ending, delay, slow_for }.call(scenarios.port) succeeds
  })
}

test "unread replies are kept for 15 minutes, and no longer" {
  ending = each(Ending.all)
  with_server(() => {
    expect LateCaller { napkins: 3, ending, delay: 899s }.call(scenarios.port) succeeds
    expect LateCaller { napkins: 3, ending, delay: 902s }.call(scenarios.port) fails :aborted
  })
}

// ## Shutdowns

test "a shutdown doesn't wait for an idle client" {
  with_server(() => {
    expect ask("HOOP ROUND 1000") == "OK"
    since = checkpoint()
    send_sigterm()
    expect since.exit_codes() == [0]
    elapsed_ms = checkpoint().at - since.at
    expect elapsed_ms < 1000
  })
}

test "a shutdown waits under four seconds for a caller who isn't reading" {
  with_server(() => {
    _unread = send_napkins(scenarios.port, 3)  // It stays connected until the test ends.
    wait(5m)

    since = checkpoint()
    send_sigterm()
    expect since.exit_codes() == [0]
    expect checkpoint().at - since.at < 4000
  })
}
