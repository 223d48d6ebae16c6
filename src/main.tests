// Starts and stops the real main, on a simulated network and clock. The tests in scenes/ run it in
// the same way.
import tasks
import server/scenarios { checkpoint, run_command, send_sigterm, wait }
import ./scenes/clients {
  ask, begin_body, greet, hello_mail, ids, receive, send, send_mail, with_clients,
}

with scenarios

pub fn with_server(scenario: fn(), max_size: Str = "5000", total_size: Str = "100000") {
  scenarios.run(
    main,
    settings: ["--port", "8090", "--max-message-size", max_size, "--max-total-size", total_size],
    scenario,
  )
}

// ## Starting

test "a message size that's out of range is a bad option" {
  scenarios.run(main, autostart: false, () => {
    ended = run_command("--port 8090 --max-message-size {each(0, 52_428_801)}")
    expect ended.exit_code == 2 and not ended.stdout.contains("listening on port")
  })
}

test "a second server on the same port exits, and the first still has its mail" {
  with_clients(() => {
    send_mail(hello_mail)
    second = run_command("--port 8090")
    expect second.exit_code == 1 and not second.stdout.contains("listening on port")
    expect ids("LIST") == [1]
  })
}

// ## Stopping

test "a shutdown doesn't wait for an idle client" {
  with_server(() => {
    greet("app")
    since = checkpoint()
    send_sigterm()
    expect since.exit_codes() == [0]
    expect checkpoint().at - since.at < 1000
    expect receive("app") == "421 Shutting down\r\n"
  })
}

test "a shutdown lets a message that has begun finish" {
  with_server(() => {
    greet("app")
    begin_body("app", ["ann@x"])
    expect send("app", "Hello\r\n") == ""
    (reply, _) = tasks.all(() => {
      wait(1s)
      send("app", ".\r\n")
    }, send_sigterm)

    expect reply == "250 Kept as 1\r\n421 Shutting down\r\n"
  })
}

test "a shutdown ends a wait" {
  with_clients(() => {
    expect ask(each("WAIT 600 1 ann@x", `FIND {"wait":600}`)) == ""
    since = checkpoint()
    send_sigterm()
    expect since.exit_codes() == [0] and checkpoint().at - since.at < 2000
    expect receive("test") == "421 Shutting down\r\n"
  })
}
