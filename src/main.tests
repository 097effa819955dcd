// These tests run the real main on a simulated machine. They cover the command line and the run as
// a whole, and each other subject has a file in command/.
import server/scenarios { CommandResult, run_command, start_command, write_file }
import ./fixtures { ita2_text, punch, word_list }

// Runs a test's commands on a machine that has no files but those that the test writes.
pub fn on_empty_disk(scene: fn()) { scenarios.run(main, autostart: false, scene) }

test "a bad table or command line is refused" with scenarios {
  on_empty_disk(() => {
    write_file("ita2", ita2_text())
    write_file("a", punch("E"))
    write_file("bad", "\n0000 BLANK\n")
    expect run_command("-c bad a") == CommandResult {
      exit_code: 2,
      stderr: "papertape: bad: line 2: expected five holes, each a 0 or a 1\n",
    }

    expect run_command("-c x a")
      == CommandResult { exit_code: 2, stderr: "papertape: x: no such file or folder\n" }
    expect run_command("-c ita2 --leader 0 a").exit_code == 2
    expect run_command("a").exit_code == 2
    expect run_command("-c ita2").exit_code == 2
    expect run_command("--help").stdout.contains("usage")
  })
}

test "the last table and the last leader size are the ones that are used" with scenarios {
  on_empty_disk(() => {
    write_file("ita2", ita2_text())
    write_file("a", punch("A__B"))
    expect run_command("-c x -c ita2 --leader 2 --leader 3 a")
      == CommandResult { stdout: "== a, message 1, rows 1-4\nAB\n\n" }
  })
}

test "a missing tape doesn't hold back the others" with scenarios {
  on_empty_disk(() => {
    write_file("ita2", ita2_text())
    write_file("a", punch("E\n"))
    expect run_command("-c ita2 x a") == CommandResult {
      exit_code: 2,
      stdout: "== a, message 1, rows 1-2\nE\n\n",
      stderr: "papertape: x: no such file or folder\n",
    }
  })
}

test "reports and complaints come in the order that the tapes are named" with scenarios {
  on_empty_disk(() => {
    write_file("ita2", ita2_text())
    write_file("words", word_list)
    write_file("a", punch("1 ^THE"))
    write_file("b", [1, 200])
    write_file("c", punch("__A".repeat(40)))
    names = ["c", "a", "x", "b", "a"].repeat(5)
    alone = names.map(name => run_command("-c ita2 -w words --leader 2 {name}"))
    expect run_command("-c ita2 -w words --leader 2 {names.join(" ")}") == CommandResult {
      exit_code: 2,
      stdout: alone.map(run => copy run.stdout).join(""),
      stderr: alone.map(run => copy run.stderr).join(""),
    }
  })
}

test "each tape's complaints come in its turn, and the highest exit code wins" with scenarios {
  on_empty_disk(() => {
    write_file("ita2", ita2_text())
    write_file("a", punch("1 ^THE"))
    write_file("ours", "tape b\nkeep row 9\ntape x\nkeep row 9\ntape a\nkeep row 0")
    write_file("b", [200])
    expect run_command("-c ita2 --corrections ours b").exit_code == 2
    expect run_command("-c ita2 --corrections ours a x b") == CommandResult {
      exit_code: 2,
      stdout: run_command("-c ita2 a b").stdout,
      stderr: """
        papertape: ours: line 6: this row is in no message, so a goes without its corrections
        papertape: x: no such file or folder
        papertape: ours: line 2: this row is in no message, so b goes without its corrections
        papertape: b: 1 row has more than five holes, starting at row 1

        """,
    }
  })
}

test "a reader that goes away ends the tool with 141" with scenarios {
  on_empty_disk(() => {
    write_file("ita2", ita2_text())
    write_file("a", punch("E"))
    process = start_command("-c ita2 a")
    process.close_output()
    expect process.wait_for_exit(1m) == 141
  })
}
