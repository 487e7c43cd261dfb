// These tests run the real main on a simulated machine, with the procedure in p and the journal in
// j.
import server/scenarios { CommandResult, read_file, run_command, write_file }

const dues = """
  say "Welcome"
  do "Find the ledger" by "Ann"
  ask dues: number "What are the dues?"
  say "Each pays \{600 / dues}"
  """

fn with_run(source: Str, scene: fn()) {
  scenarios.run(main, autostart: false, files: [("p", source.bytes)], () => {
    expect run_command("start p j").exit_code == 0
    scene()
  })
}

fn refused(exit_code: u8, message: Str) -> CommandResult {
  CommandResult { exit_code, stderr: "baton: {message}\n" }
}

test "`next` lists what can be done" with scenarios {
  stdout = """
    Note: Welcome

    0 steps done. Next:
      b250ffff  do  Find the ledger
                    (by Ann)

    """
  with_run(dues, () => { expect run_command("next p j") == CommandResult { stdout } })
}

test "a journal is never started over, by `start` or by a mistyped name" with scenarios {
  with_run(dues, () => {
    before = read_file("j")
    expect run_command("start p j").exit_code == 2 and read_file("j") == before
    expect run_command("next p k") == refused(2, `"k": no such file or folder`)
    write_file("j", "")
    expect run_command("next p j")
      == refused(2, "j:1: can't be read: this isn't the start of a journal")
  })
}

test "a mistake in the procedure is located, and no run starts" with scenarios {
  with_run("\u{feff}do \"a\"\r\n", () => {
    expect run_command("check p") == CommandResult { stdout: "No mistakes found.\n" }
    write_file("p", "do \"a\"\nsay nmae")
    expect run_command(each("check p", "next p j", "start p k"))
      == refused(3, "p:2:5: `nmae` isn't set at this point")
    expect read_file("k") is none
  })
}

test "control codes don't reach the terminal" with scenarios {
  with_run("do \"\u{1b}[2J\"", () => {
    expect run_command("next p j").stdout.contains("do  \u{fffd}[2J")
  })
}
