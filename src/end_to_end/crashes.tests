// Kills, power losses and failing disks, and commands that run at once.
import server/scenarios { check_all_or_nothing, check_concurrent, power_loss, run_command }
import ../main { after, first_repeat, length_not_noted, output_of, run, start }

// Each of these can follow `start` and `first_repeat`.
table Writing | command: Str {
  ship        | "book ship PTB --on 2020-03-05"
  measure     | "book result NPL --on 2020-03-06 --value 100.3 --uncertainty 0.1"
  withdraw    | "book withdraw 2 --reason noisy"
}

// Tries a kill, a power loss and a failing disk at each of the command's file operations.
fn check_survives_failures(command: Str) {
  // That file holds no entries. It's a lower bound on the log's length, which a crash leaves stale.
  check_all_or_nothing(command, reads: ["book status"], ignored_files: ["book/entries.end"])
}

test "whatever fails, a ledger is started or it isn't" with scenarios {
  after([], () => check_survives_failures("book {start}"))
}

test "whatever fails, an entry is recorded once or not at all" with scenarios {
  command = each(Writing.all).command
  after([start, first_repeat], () => check_survives_failures(command))
}

test "an entry that an audit shows after a kill survives a power loss" with scenarios {
  after([start, first_repeat], () => {
    simulate(replay: "crash(Disk.sync_yielding, 1)", () => {
      _ = run_command(Writing.ship.command)
    })

    seen = output_of("audit")
    power_loss()
    expect seen.contains("shipped to PTB") and output_of("audit") == seen + length_not_noted
  })
}

test "an entry that's shown after a second kill survives a power loss" with scenarios {
  after([start], () => {
    // The second writer's recovery moves the entries from entries.0 to entries.1.
    simulate(replay: "crash(Disk.sync_yielding, 1), crash(Disk.sync_yielding, 3)", () => {
      exit_codes = [2, 3, 4].map(value => {
        run("result NPL --on 2020-03-03 --value {value} --uncertainty 1").exit_code
      })

      expect exit_codes == [137, 0, 137]
    })

    seen = output_of("audit")
    power_loss()
    expect seen.contains("Replayed 4 entries") and output_of("audit") == seen + length_not_noted
  })
}

test "whatever fails, the next command says nothing that a power loss can undo" with scenarios {
  command = each(Writing.all).command
  after([start, first_repeat], () => {
    simulate(() => { _ = run_command(command) })
    seen = output_of("status")
    power_loss()
    expect output_of("status") == seen
  })
}

test "two commands at once act as if one ran after the other" with scenarios {
  first = each(Writing.all).command
  second = each(Writing.ship.command, Writing.measure.command, "book status")
  after([start, first_repeat], () => check_concurrent(first, second, reads: ["book status"]))
}

test "of two spellings of a result at once, only one is recorded" with scenarios {
  result = Writing.measure.command
  after([start, first_repeat], () => {
    check_concurrent(result, result.replace("100.3", "100.30"), reads: ["book status"])
  })
}

test "of two starts at once, only one is recorded" with scenarios {
  other = "book start --artefact K-4 --unit g --pilot LNE --on 2020-04-01"
  after([], () => check_concurrent("book {start}", other, reads: ["book status"]))
}

test "of a shared part and a result that clash, at once, only one is recorded" with scenarios {
  other = each(Writing.measure.command, "book shared NPL --uncertainty 0.05")
  after([start], () => {
    check_concurrent("book shared NPL --uncertainty 0.1", other, reads: ["book status"])
  })
}
