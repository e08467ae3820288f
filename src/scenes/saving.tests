// What's kept when the disk, the power or the server fails, and when reports come at once.
import tasks
import server/scenarios { power_loss, set_disk_fault, start }
import ./scene { report, report_quiet_day, school, send, time_ago, village, with_example }
import ./two_rivers { with_two_rivers }

with scenarios

test "a confirmed reading survives a power failure" {
  with_example(() => {
    at = time_ago(1h)
    expect report("border", at, "21.50") == "OK border {at}"

    power_loss()
    start([])
    expect send(village) == "UNKNOWN age=1h readings=missing road=unknown {school}"
    expect report("border", at, "21.40") == "ERR conflict"
    expect report("border", at, "21.50") == "OK border {at}"
  })
}

// A simulation may end while the server is still restarting, and a datagram that's sent then is
// lost.
fn wait_until_listening() { expect scenarios.becomes_true(10s, () => send("WHEN") != "") }

test "whatever fails while a reading is saved, it's kept if it was confirmed" {
  with_example(() => {
    at = time_ago(1h)
    reply = simulate(() => report("border", at, "21.50"))
    if reply.starts_with("OK") {
      wait_until_listening()
      expect report("border", at, "21.40", client: "other") == "ERR conflict"
    }
  })
}

test "a reading is kept if the server is killed just after confirming it" {
  with_example(() => {
    at = time_ago(1h)
    reply = simulate(
      replay: "crash(end_of_work, 1), order(75392973)",
      () => report("border", at, "21.50"),
    )
    expect reply == "OK border {at}"
    wait_until_listening()
    expect report("border", at, "21.40", client: "other") == "ERR conflict"
  })
}

test "a reading that can't be saved isn't confirmed" {
  with_example(() => {
    set_disk_fault(:full)
    expect report("border", time_ago(1h), "21.50") == "ERR unsaved"
  })
}

test "questions are answered while the disk is stuck or full" {
  with_example(() => {
    report_quiet_day()
    set_disk_fault(each(:slow(10s), :full))
    (_, answer) = tasks.all(() => report("border", time_ago(0m), "21"), () => send(village))
    expect answer.starts_with("CLEAR age=1h")
  })
}

test "of two different levels that are reported at once, just one is confirmed" {
  with_example(() => {
    at = time_ago(1h)
    replies = simulate(
      only: [],
      () => tasks.map(["21", "22"], level => report("border", at, level, client: level)),
    )
    expect replies.sorted() == ["ERR conflict", "OK border {at}"]
  })
}

test "readings that are reported at once are all kept, even if the power then fails" {
  with_two_rivers(() => {
    senders = [("border", 10m), ("border", 20m), ("hill", 10m), ("hill", 20m)]
    replies = simulate(only: [], () => tasks.map(senders, ((gauge, age)) => {
      report(gauge, time_ago(age), "17", client: "{gauge}-{age}")
    }))

    expect replies.all(reply => reply.starts_with("OK"))
    power_loss()
    start([])
    for (gauge, age) in senders { expect report(gauge, time_ago(age), "18") == "ERR conflict" }
  })
}
