// The options and the exit codes. src/scenes/ has the other tests of the whole server.
import server/scenarios { checkpoint, send_sigterm, wait }
import ./scenes/server { report, report_lookups, send, with_server }

with scenarios

test "the options choose the dialect and the quiet time" {
  settings: List<Str> = ["--listen", "127.0.0.1:8090", "--dialect", "mysql", "--quiet-for", "2s"]
  scenarios.run(main, settings: settings, () => {
    for name in ["ann", "bo", "cy"] {
      expect send("app", report("select `id` from t where name = \"{name}\"")) == "OK\n"
    }

    wait(4s)
    expect send("reader", "TOP\n").contains("  query   select `id` from t where name = ?\n")
  })
}

test "a bad option exits with 2" {
  scenarios.run(main, autostart: false, () => {
    for options in ["", "--dialect postgres --quiet-for 500ms"] {
      expect scenarios.run_command("--listen 127.0.0.1:8090 {options}").exit_code == 2
    }
  })
}

test "a second server on the same data exits with 3, and the first goes on" {
  with_server(() => {
    report_lookups("app", "a", 1_000)
    expect scenarios.run_command("--listen 127.0.0.1:8091 --dialect postgres").exit_code == 3
    expect send("app", "END a\n") == "OK 1\n"
  })
}

test "a shutdown doesn't wait for an idle client" {
  with_server(() => {
    expect send("app", report("select 1")) == "OK\n"
    since = checkpoint()
    send_sigterm()
    expect since.exit_codes() == [0]
    expect checkpoint().at - since.at < 1000
  })
}
