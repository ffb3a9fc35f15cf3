// `show`: stills, live shows, and what it refuses.
import tasks
import extra/tui
import server/scenarios {
  CommandResult, HostProcess, read_file_bytes, run_command, start_command, write_file,
}
import ./helpers { dot, point, wav_file }
import ./main { expect_report, refusal, with_tool }

test "a sound is shown as a still when there's no terminal" with scenarios {
  with_tool(() => {
    expect run_command("sound kite -o a.wav --length 0.04s").exit_code == 0
    still = """
      ╭────────╮
      │ ⢀⡠⠔⠢⢄⡀ │
      │  ⠣⡀⢀⠜  │
      │   ⠱⡎   │
      │    ⠇   │
      ╰────────╯
      """
    expect run_command("show a.wav --rows 4") == CommandResult { stdout: "{still}\n" }
    expect run_command("show -", input: read_file_bytes("a.wav") else []).stdout.lines().size == 34
    expect run_command("show kite") == refusal(1, "kite: it isn't a WAV file")
  })
}

test "dots that are 1,000 units apart are shown as dots" with scenarios {
  dots = List.filled_by(65, i => dot(1000 * i - 32_000, 0))
  blank = "│{" ".repeat(64)}│\n"
  stdout = "╭{"─".repeat(64)}╮\n{blank.repeat(15)}"
    + "│ ⡀⡀⡀⡀⡀⡀⡀⡀⡀⡀⣀⢀⢀⢀⢀⢀⢀⢀⢀⢀⢀⡀⡀⡀⡀⡀⡀⡀⡀⡀⡀⣀⢀⢀⢀⢀⢀⢀⢀⢀⢀⡀⡀⡀⡀⡀⡀⡀⡀⡀⡀⣀⢀⢀⢀⢀⢀⢀⢀⢀⢀⢀ │\n"
    + "{blank.repeat(16)}╰{"─".repeat(64)}╯\n"
  with_tool(() => {
    expect_report(dots, "--refresh 2000 --length 1s", "in 1,477 loops of 65 samples")
    expect run_command("show out.wav --still --rows 32") == CommandResult { stdout }
  })
}

fn on_screen(process: HostProcess) -> Text {
  var pane = tui.Pane.new(80, 24, 0)
  _ = pane.push(process.terminal_output().bytes)
  pane.frame(0).text()
}

fn lit_cells(process: HostProcess) -> Int {
  on_screen(process).char_list().count(char => char is '⠁'..='⣿')
}

fn start_show(options: Str) -> HostProcess {
  expect run_command("sound kite -o a.wav --length 1s --rate 24000").exit_code == 0
  start_command("show a.wav {options}", has_terminal: true)
}

test "a live show keeps time, and leaves a still behind" with scenarios {
  with_tool(() => {
    show = start_show("--rows 14")
    expect show.wait_for_exit(0.9s) is none
    expect on_screen(show).contains("s of 1.00s, q quits") and lit_cells(show) > 40

    expect show.wait_for_exit(0.3s) == 0
    expect not on_screen(show).contains("q quits") and lit_cells(show) > 40
  })
}

test "in slow motion, the trace fades behind the beam" (is_lasting: Bool) with scenarios {
  with_tool(() => {
    show = start_show("--rows 14 --speed 0.02 --fade {if is_lasting { "1h" } else { "20ms" }}")
    _ = tasks.sleep(1.2s)
    expect if is_lasting { lit_cells(show) > 40 } else { 0 < lit_cells(show) < 15 }
  })
}

test "the screen follows the terminal's size, and a key quits" with scenarios {
  with_tool(() => {
    show = start_show("")
    _ = tasks.sleep(0.1s)
    expect on_screen(show).contains("╭{"─".repeat(44)}╮")

    show.resize(12, 24)
    _ = tasks.sleep(0.1s)
    expect on_screen(show).contains("╭{"─".repeat(10)}╮")

    show.type_text(each("q", "\u{3}"))
    expect show.wait_for_exit(0.1s) == 0
  })
}

test "a sound from a pipe is shown live, and other piped input means a still" with scenarios {
  with_tool(() => {
    expect run_command("sound kite -o a.wav --length 1s --rate 24000").exit_code == 0
    file = read_file_bytes("a.wav") else []
    live = start_command("show -", piped_input: file, has_terminal: true)
    expect live.wait_for_exit(0.2s) is none and lit_cells(live) > 40

    live.type_text("q")
    expect live.wait_for_exit(0.1s) == 0

    still = start_command("show a.wav", piped_input: "q".bytes, has_terminal: true)
    expect still.wait_for_exit(0.1s) == 0 and lit_cells(still) > 40
  })
}

test "a sound with hardly any samples is shown, still or live, at any rate" with scenarios {
  samples = [point(-32_768, 32_767), point(32_767, -32_768)]
  file = wav_file(samples[..each(0..=2)], each(1, 1_073_741_823))
  with_tool(() => {
    still = run_command("show - --rows 4", input: file)
    expect still.exit_code == 0 and still.stderr == "" and still.stdout.lines().size == 6

    live = start_command("show - --rows 4", piped_input: file, has_terminal: true)
    expect live.wait_for_exit(2.1s) == 0
  })
}

test "a sound that's cut short isn't shown" with scenarios {
  with_tool(() => {
    write_file("cut.wav", "RIFF1234WAVEfmt ")
    expect run_command("show cut.wav --still") == refusal(1, "cut.wav: the file is cut short")
  })
}

test "a knob that's out of range is refused" with scenarios {
  with_tool(() => {
    for option in ["--speed 0", "--speed -1", "--speed inf", "--fade 0s", "--rows 1"] {
      expect run_command("show kite {option}").exit_code == 2
    }
  })
}
