// These tests run the real main on a simulated network, disk and clock.
import server/scenarios { power_loss, start, write_bytes }

with scenarios

fn with_server(scenario: fn()) {
  scenarios.run(main, settings: ["--listen", "127.0.0.1:8090"], scenario)
}

// Sends a request on the named connection, which stays open. The reply is empty if none came.
fn send(connection: Str, request: Str) -> Text {
  write_bytes(connection, "{request}\n", 10s).bytes().utf8_lossy().trim_end()
}

test "lathes survive a power failure" {
  with_server(() => {
    expect send("ann", "LATHE L1 3 20.50 steel,brass") == "OK 0"
    expect send("ann", "LATHE L2 3 20 STEEL") == "OK 0"
    expect send("ann", "RETIRE L2") == "OK 0"
    expect send("ann", "RETIRE L2") == "ERR no_such_lathe"

    power_loss()
    start([])
    expect send("after", "LATHES") == "OK 1\nL1 3 20.5 BRASS,STEEL"
  })
}

test "a line that isn't a command closes the connection, and the lines after it aren't run" {
  with_server(() => {
    reply = write_bytes("ann", "HELLO\nLATHE L1 3 20 STEEL\n", 1s)
    expect reply.bytes() == "ERR unknown_command\n"
    expect reply.is_closed()
    expect send("after", "LATHES") == "OK 0"
  })
}

test "a line that's too long closes the connection" {
  with_server(() => {
    reply = write_bytes("ann", "RETIRE {"L".repeat(5000)}\n", 1s)
    expect reply.bytes() == "ERR line_too_long\n"
    expect reply.is_closed()
  })
}
