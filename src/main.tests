// These tests run the real main on a simulated machine.
import sim
import tasks
import extra/tui
import server/scenarios {
  CommandResult, HostProcess, start_command, check_all_or_nothing, read_file, read_file_bytes,
  run_command, write_file,
}
import ./helpers { Spread, dot, heart, point, scribble, wav_file }
import ./mirror { Flip }

const kite = "0,0 2,3 0,4 -2,3 0,0 0,-2\n"

fn with_tool(scene: fn()) {
  scenarios.run(main, autostart: false, files: [("kite", kite), ("bad", "0,0 1,1\n2;2\n")], scene)
}

fn refusal(exit_code: Int, message: Str) -> CommandResult {
  CommandResult { exit_code, stderr: "valentine: {message}\n" }
}

test "a drawing becomes a sound, from a file or a pipe" with scenarios {
  with_tool(() => {
    expect run_command("sound kite -o a.wav --length 0.04s")
      == CommandResult { stderr: "5 strokes and 1 jump, in 2 loops of 1,920 samples (20.0 ms)\n" }

    file = read_file_bytes("a.wav") else []
    expect wav.read(file).rate == 96_000 and wav.read(file).size() == 3840

    expect run_command("sound - -o b.wav --length 0.04s", input: kite).exit_code == 0
    expect read_file_bytes("b.wav") == file
  })
}

// The claims stop at `render` and `Sound.write`, so this checks what main does around them.
test "the saved file is the rendered loop, over and over" (seed: Int, spread: Spread)
    with scenarios {
  picture = scribble(seed, 4, spread)
  text = drawing.format(picture.strokes.map(stroke => [stroke.from, stroke.to].list()))
  rendered = sound.render(picture, Timing { rate: 8000, refresh: 9, length: 0.3s })
  samples = List.filled(rendered.loops, rendered.one_loop).flat_map(one_loop => one_loop)
  with_tool(() => {
    command = "sound - -o a.wav --rate 8000 --refresh 9 --length 0.3s"
    expect run_command(command, input: text).exit_code == 0
    expect read_file_bytes("a.wav") == wav_file(samples, 8000)
  })
}

fn expect_report(paths: [Polyline], options: Str, words: Str) {
  result = run_command("sound - -o out.wav {options}", input: drawing.format(paths))
  expect result.exit_code == 0 and result.stdout == "" and result.stderr.contains(words)
}

test "short strokes don't slow the loop" with scenarios {
  cut_line = List.filled_by(101, i => point(i - 30_000, -30_000)) + [point(30_000, -30_000)]
  square = cut_line + [point(30_000, 30_000), point(-30_000, 30_000), point(-30_000, -30_000)]
  with_tool(() => {
    expect_report([cut_line], "", "500 loops of 1,920 samples")
    expect_report([square], "--refresh 1000 --length 1s", "205 loops of 469 samples")
    for count in [100, 800, 3000, 20_000] {
      expect_report([heart(count)], "--length 20ms", "1 loop of 1,920 samples (20.0 ms)")
    }
  })
}

test "a dot takes one step of the loop" with scenarios {
  square = [(-1, -1), (1, -1), (1, 1), (-1, 1), (-1, -1)].map(((x, y)) => {
    point(30_000 * x, 30_000 * y)
  })

  grid = List.filled_by(200, i => dot(i / 10 * 2000 - 19_000, i % 10 * 2000 - 9000))
  line = [point(-25_500, 100), point(25_500, 100)].list()
  row = List.filled_by(50, i => [point(1300 * i - 32_000, 0), point(1300 * i - 32_000, 1)].list())
  with_tool(() => {
    expect_report([square] + grid, "", "500 loops of 1,920 samples")
    expect_report([line] + row, "--rate 1000 --length 1s", "7 loops of 150 samples")
    expect_report([line] + row, "--rate 7550 --length 1s", "50 loops of 151 samples")
  })
}

test "a stroke that's listed twice is one, and one that partly overlaps it is another"
    with scenarios {
  with_tool(() => {
    result = run_command("sound - -o out.wav --length 1ms", input: "0,0 4,0\n4,0 0,0\n2,0 6,0\n")
    expect result.exit_code == 0 and result.stderr.starts_with("2 strokes and")
  })
}

test "a drawing's lines may end in LF, CR LF or CR" with scenarios {
  roof = "# a roof\r0,0 4,0 4,0 2,3  # 9,9\r\n\r2,3 0,0\r"
  with_tool(() => {
    expect run_command("sound - --length 9s --length 30ms -o roof.wav", input: roof)
      == CommandResult { stderr: "3 strokes and 0 jumps, in 2 loops of 1,920 samples (20.0 ms)\n" }
    expect run_command("sound - -o bad.wav", input: "# a kite\r0,0 2,3\r\n\n0,4 32768,0\n")
      == refusal(1, "-: line 4: point 2 isn't X,Y with whole numbers from -32768 to 32767")
  })
}

test "a slow loop comes with advice on how to see all of it" with scenarios {
  with_tool(() => {
    expect run_command("sound kite -o a.wav --length 1ms --rate 1000 --refresh 2").stderr.lines()
      == [
        "5 strokes and 1 jump, in 1 loop of 500 samples (500.0 ms)",
        "a loop outlasts the glow, so show it with --still or --fade 1.5s",
      ]
  })
}

test "a sound that can't be made is refused, and nothing is written" with scenarios {
  with_tool(() => {
    expect run_command("sound none -o a.wav") == refusal(1, "none: no such file or folder")
    expect run_command("sound bad -o a.wav")
      == refusal(1, "bad: line 2: point 1 isn't X,Y with whole numbers from -32768 to 32767")
    expect run_command("sound - -o a.wav", input: "0,0 1,1\n2,2 2,2")
      == refusal(1, "-: line 2: a path needs two different points")
    expect run_command("sound - -o a.wav", input: "# blank")
      == refusal(1, "-: the drawing has no strokes")
    expect run_command("sound kite -o a.wav --length 4h")
      == refusal(1, "the sound would be over 4 GB, which is more than a WAV file can hold")
    expect run_command("sound kite -o ./kite")
      == refusal(1, "the sound would overwrite the drawing")
    expect run_command("sound kite -o none/a.wav")
      == refusal(3, "none/a.wav: no such file or folder")
    for option in ["--length 0s", "--rate 0", "--rate 1073741824", "--refresh 0"] {
      expect run_command("sound kite -o a.wav {option}").exit_code == 2
    }

    expect read_file("a.wav") is none and read_file("kite") == kite
  })
}

test "whatever fails, the sound file is whole or absent" with scenarios {
  with_tool(() => check_all_or_nothing("sound kite -o a.wav --length 1ms --rate 8000"))
}

test "a sound is shown as a still picture when there's no terminal" with scenarios {
  with_tool(() => {
    expect run_command("sound kite -o a.wav --length 0.04s").exit_code == 0
    picture = """
      ╭────────╮
      │ ⢀⡠⠔⠢⢄⡀ │
      │  ⠣⡀⢀⠜  │
      │   ⠱⡎   │
      │    ⠇   │
      ╰────────╯
      """
    expect run_command("show a.wav --rows 4") == CommandResult { stdout: "{picture}\n" }
    expect run_command("show -", input: read_file_bytes("a.wav") else []).stdout.lines().size == 34
    expect run_command("show kite") == refusal(1, "kite: it isn't a WAV file")
  })
}

fn on_screen(process: HostProcess) -> Text {
  var pane = tui.Pane.new(80, 24, 0)
  _ = pane.push(process.terminal_output().bytes)
  pane.frame(0).text()
}

fn lit_cells(process: HostProcess) -> Int {
  on_screen(process).char_list().count(char => char is '⠁'..='⣿')
}

fn start_show(options: Str) -> HostProcess {
  expect run_command("sound kite -o a.wav --length 1s --rate 24000").exit_code == 0
  start_command("show a.wav {options}", has_terminal: true)
}

test "a live show keeps time, and leaves the picture behind" with scenarios {
  with_tool(() => {
    show = start_show("--rows 14")
    expect show.wait_for_exit(0.9s) is none
    expect on_screen(show).contains("s of 1.00s, q quits") and lit_cells(show) > 40

    expect show.wait_for_exit(0.3s) == 0
    expect not on_screen(show).contains("q quits") and lit_cells(show) > 40
  })
}

test "in slow motion, the trace fades behind the beam" (is_lasting: Bool) with scenarios {
  with_tool(() => {
    show = start_show("--rows 14 --speed 0.02 --fade {if is_lasting { "1h" } else { "20ms" }}")
    _ = tasks.sleep(1.2s)
    expect if is_lasting { lit_cells(show) > 40 } else { 0 < lit_cells(show) < 15 }
  })
}

test "the screen follows the terminal's size, and a key quits" with scenarios {
  with_tool(() => {
    show = start_show("")
    _ = tasks.sleep(0.1s)
    expect on_screen(show).contains("╭{"─".repeat(44)}╮")

    show.resize(12, 24)
    _ = tasks.sleep(0.1s)
    expect on_screen(show).contains("╭{"─".repeat(10)}╮")

    show.type_text(each("q", "\u{3}"))
    expect show.wait_for_exit(0.1s) == 0
  })
}

test "a sound from a pipe is shown live, and other piped input means a still" with scenarios {
  with_tool(() => {
    expect run_command("sound kite -o a.wav --length 1s --rate 24000").exit_code == 0
    file = read_file_bytes("a.wav") else []
    live = start_command("show -", piped_input: file, has_terminal: true)
    expect live.wait_for_exit(0.2s) is none and lit_cells(live) > 40

    live.type_text("q")
    expect live.wait_for_exit(0.1s) == 0

    still = start_command("show a.wav", piped_input: "q".bytes, has_terminal: true)
    expect still.wait_for_exit(0.1s) == 0 and lit_cells(still) > 40
  })
}

test "a sound with hardly any samples is shown, still or live, at any rate" with scenarios {
  samples = [point(-32_768, 32_767), point(32_767, -32_768)]
  file = wav_file(samples[..each(0..=2)], each(1, 1_073_741_823))
  with_tool(() => {
    still = run_command("show - --rows 4", input: file)
    expect still.exit_code == 0 and still.stderr == "" and still.stdout.lines().size == 6

    live = start_command("show - --rows 4", piped_input: file, has_terminal: true)
    expect live.wait_for_exit(2.1s) == 0
  })
}

test "a sound isn't written to a terminal" with scenarios {
  with_tool(() => {
    expect run_command("sound kite -o -", has_terminal: true)
      == refusal(1, "a WAV file would garble the terminal, so name a file or use a pipe")
  })
}

test "a sound that's cut short isn't shown" with scenarios {
  with_tool(() => {
    write_file("cut.wav", "RIFF1234WAVEfmt ")
    expect run_command("show cut.wav --still") == refusal(1, "cut.wav: the file is cut short")
  })
}

test "a knob that's out of range is refused" with scenarios {
  with_tool(() => {
    for option in ["--speed 0", "--speed -1", "--speed inf", "--fade 0s", "--rows 1"] {
      expect run_command("show kite {option}").exit_code == 2
    }
  })
}

test "a made-up valentine sounds the same as its printed drawing" with scenarios {
  with_tool(() => {
    drawn = run_command("draw -m 'Ada ♥ Bo' --seed 14").stdout
    expect drawn.starts_with("# A valentine, from seed 14\n0,500 ")
    expect run_command("sound - -o a.wav --length 1ms", input: drawn).exit_code == 0
    expect run_command("sound -m 'Ada ♥ Bo' --seed 14 -o b.wav --length 1ms").exit_code == 0
    expect read_file_bytes("a.wav") == read_file_bytes("b.wav")
  })
}

test "a random valentine gives its seed, so that it can be made again" with scenarios {
  with_tool(() => {
    told = run_command("sound -o a.wav --length 1ms").stderr.lines()[0]
    seed = told.trim_prefix("a valentine, from seed ")
    expect run_command("sound -o b.wav --length 1ms --seed {seed}").exit_code == 0
    expect read_file_bytes("a.wav") == read_file_bytes("b.wav")
  })
}

test "a message that can't be used is refused" with scenarios {
  with_tool(() => {
    for options in ["-m Zoë", "--message Zoë --seed 1"] {
      expect run_command("draw {options}")
        == refusal(1, "the font has no ë (it has A-Z, 0-9 and ! ? . , ' - + & ♥)")
    }

    expect run_command("sound kite -m Hi -o a.wav")
      == refusal(1, "--message and --seed make up a drawing, so they can't be used with one")
  })
}

test "a picture is traced, from a file or a pipe" with scenarios {
  picture = `<svg xmlns="http://www.w3.org/2000/svg" viewBox="0 0 100 100">`
    + `<polygon points="0,0 40,0 20,30"/><rect x="15px" y="5" width="10" height="5"/></svg>`
  stdout = "-32000,24000 32000,24000 0,-24000 -32000,24000\n"
    + "-8000,16000 8000,16000 8000,8000 -8000,8000 -8000,16000\n"
  with_tool(() => {
    write_file("kite.svg", picture + "\n")
    expect run_command("trace kite.svg") == CommandResult { stdout }
    expect run_command("trace -", input: picture) == CommandResult { stdout }
  })
}

test "a picture that can't be traced is refused, and nothing is printed" with scenarios {
  picture = `<svg xmlns="http://www.w3.org/2000/svg">`
    + `<circle r="9"/><text x="1" y="2">Be mine</text></svg>`
  with_tool(() => {
    expect run_command("trace none") == refusal(1, "none: no such file or folder")
    expect run_command("trace -", input: picture)
      == refusal(1, "-: line 1: <text> can't be traced, so convert it to paths")
    expect run_command("trace -", input: "<svg/>")
      == refusal(1, "-: the picture has nothing to draw")
    expect run_command("trace").exit_code == 2
  })
}

test "an editor's file is traced, without its hidden layer" with scenarios {
  picture = """
    <?xml version="1.0" encoding="UTF-8" standalone="no"?>
    <!DOCTYPE svg PUBLIC "-//W3C//DTD SVG 1.1//EN" "svg11.dtd">
    <!-- An editor's file, with a hidden layer -->
    <svg xmlns="http://www.w3.org/2000/svg" xmlns:editor="urn:editor" width="210mm" height="297mm">
      <title>Ada &amp; Bo</title>
      <editor:view zoom="2"/>
      <defs><rect id="spare" width="900" height="900"/></defs>
      <g style="display:none"><text>not yet</text><circle r="500"/></g>
      <g transform="translate(100 50) scale(2)">
        <line x2="10" stroke="red"/>
        <g transform="rotate(90)"><polyline points="0 0 5 0 5 -2" transform="translate(0,-10)"/></g>
        <line y2="5" transform='skewX(45)'/>
      </g>
    </svg>
    """
  stdout = "-32000,13333 21333,13333\n21333,13333 21333,-13333 32000,-13333\n"
    + "-32000,13333 -5333,-13333\n"
  with_tool(() => {
    write_file("layers.svg", picture + "\n")
    expect run_command("trace layers.svg") == CommandResult { stdout }
  })
}

test "a path's short spellings are read" with scenarios {
  picture = `<svg><path d="M0 0h10v5H0zm2.5 1 .5.5-1e0,2M8 1V2 2l1 1zL8 4m0 0"/></svg>`
  stdout = """
    -32000,16000 32000,16000 32000,-16000 -32000,-16000 -32000,16000
    -16000,9600 -12800,6400 -19200,-6400
    19200,9600 19200,3200 25600,-3200 19200,9600
    19200,9600 19200,-9600
    """
  with_tool(() => {
    expect run_command("trace -", input: picture) == CommandResult { stdout: stdout + "\n" }
  })
}

test "an icon is traced without its unpainted frame" with scenarios {
  picture = """
    <svg xmlns="http://www.w3.org/2000/svg" viewBox="0 0 24 24" fill="none">
    <path d="M0 0h24v24H0z"/>
    <g stroke="currentColor">
    <path d="M12 2v12"/>
    <path d="M12 22h.00001"/>
    <path d="M0 0 99 99" stroke="red" style="stroke: none"/>
    <circle cx="50" cy="50" r="0"/>
    </g>
    </svg>
    """
  with_tool(() => {
    expect run_command("trace -", input: picture + "\n")
      == CommandResult { stdout: "0,32000 0,-6400\n0,-32000 1,-32000\n" }
  })
}

test "a picture that's cut short is refused, and none of it is printed" with scenarios {
  picture = `<svg xmlns="http://www.w3.org/2000/svg"><path d="M0 0 4 4"/><g><path d="M1 0 4`
  with_tool(() => {
    write_file("cut.svg", picture)
    result = run_command("trace cut.svg")
    expect result.exit_code == 1 and result.stdout == ""
    expect result.stderr.starts_with("valentine: cut.svg: the XML is damaged: ")
  })
}

test "a picture in UTF-7 is refused, with advice" with scenarios {
  picture = `<?xml version="1.0" encoding="UTF-7"?><svg><title>+JmU-</title><line x2="1"/></svg>`
  with_tool(() => {
    expect run_command("trace -", input: picture + "\n")
      == refusal(1, "-: the picture's encoding can't be read, so save it as UTF-8")
  })
}

test "visibility, dashes, a style's transform and flowRoot bring no warning" with scenarios {
  picture = `<svg stroke="red"><line x2="8" visibility="hidden" stroke-dasharray="1"/>`
    + `<path d="M0 2A0 5 0 1 1 4 2a5 5 0 1 1 0 0" style="transform:scale(9)"/>`
    + `<flowRoot><rect width="99" height="99"/></flowRoot></svg>`
  with_tool(() => {
    expect run_command("trace -", input: picture + "\n")
      == CommandResult { stdout: "-32000,8000 32000,8000\n-32000,-8000 0,-8000\n" }
  })
}

const heart_picture = `<svg xmlns="http://www.w3.org/2000/svg">`
  + `<path d="M0 0a5 5 0 0110 0q0 5-10 12C-10 5-10 5-10 0A5 5 0 0 1 0 0z"/></svg>`

test "a picture becomes a sound" with scenarios {
  with_tool(() => {
    result = run_command("sound - -o heart.wav", input: "\n  {heart_picture}\n")
    expect result.exit_code == 0 and result.stdout == ""
    expect result.stderr.contains("in 500 loops of 1,920 samples")
  })
}

test "a picture sounds the same as its traced drawing" with scenarios {
  overlaps = `<svg><rect width="4" height="3"/><path d="M4 0H0M9 9z"/><circle r="2"/></svg>`
  picture = each(heart_picture, "\u{feff}\r\n\t {overlaps}")
  with_tool(() => {
    traced = run_command("trace -", input: picture).stdout
    result = run_command("sound - -o a.wav --length 1ms", input: picture)
    expect result.exit_code == 0
    expect run_command("sound - -o b.wav --length 1ms", input: traced) == result
    expect read_file_bytes("a.wav") == read_file_bytes("b.wav")
  })
}

test "a picture that's refused makes no sound, and none is saved over a picture" with scenarios {
  picture = `<svg xmlns="http://www.w3.org/2000/svg">`
    + `<circle r="9"/><polygon points="0,0 4,0 2"/></svg>`
  with_tool(() => {
    write_file("odd.svg", picture + "\n")
    expect run_command("sound odd.svg -o odd.wav")
      == refusal(1, `odd.svg: line 1: <polygon>: "points" can't be read`)
    expect read_file("odd.wav") is none

    write_file("heart.svg", heart_picture)
    expect run_command("sound heart.svg -o heart.svg")
      == refusal(1, "the sound would overwrite the drawing")
  })
}

const flag = "0,0 0,4 0,8 6,6 0,4  # a flag that points to the right\n"

test "--flip x mirrors a drawing left to right" with scenarios {
  picture = """
    ╭────────────────╮
    │         ⢀⣀⠤⠔⡆  │
    │   ⢀⣀⠤⠔⠒⠉⠁   ⡇  │
    │  ⠈⠓⠢⠤⣀⡀     ⡇  │
    │       ⠈⠉⠒⠢⠤⣀⡇  │
    │             ⡇  │
    │             ⡇  │
    │             ⡇  │
    │             ⠇  │
    ╰────────────────╯
    """
  with_tool(() => {
    write_file("flag.txt", flag)
    expect run_command("sound flag.txt --length 1s --flip x -o flag.wav")
      == CommandResult { stderr: "4 strokes and 1 jump, in 50 loops of 1,920 samples (20.0 ms)\n" }
    expect run_command("show flag.wav --still --rows 8") == CommandResult { stdout: "{picture}\n" }
  })
}

test "--flip y mirrors an SVG picture top to bottom" with scenarios {
  ramp = `<svg xmlns="http://www.w3.org/2000/svg"><polygon points="0,0 0,30 40,30"/></svg>`
  picture = """
    ╭────────────────╮
    │                │
    │⢰⠒⠒⠒⠒⠒⠒⠒⠒⠒⠒⠒⠒⢒⠖⠂│
    │⢸         ⢀⡠⠊⠁  │
    │⢸       ⡠⠔⠁     │
    │⢸    ⢀⠔⠊        │
    │⢸ ⢀⡠⠊⠁          │
    │⠸⠔⠁             │
    │                │
    ╰────────────────╯
    """
  with_tool(() => {
    expect run_command("sound - --length 1s --rate 48000 --flip y -o ramp.wav", input: "{ramp}\n")
      == CommandResult { stderr: "3 strokes and 0 jumps, in 50 loops of 960 samples (20.0 ms)\n" }
    expect run_command("show ramp.wav --still --rows 8") == CommandResult { stdout: "{picture}\n" }
  })
}

test "--flip both turns a card upside down" with scenarios {
  picture = """
    ╭────────────────────────────────╮
    │                ⡀               │
    │    ⡸⡆         ⡰⠑⡄              │
    │ ⠠⢖⣒⠃⢑⣢⡤      ⡜⢠⢣⠘⢄        ⡀⡔   │
    │    ⣧⠃      ⡠⠊⡰⠁ ⠑⣌⠢⡀     ⣇⣧⣓⡒⠂ │
    │    ⠈    ⢀⠤⢊⡠⠊   ⢀⠈⠲⢌⠒⢄ ⡠⠜⠓⠒    │
    │       ⢀⠔⢁⠔⠁ ⡎⠉⢱⠰⣉⠉⡇ ⠑⢔⠛⢄       │
    │     ⢀⠔⡡⠔⠁   ⢇⣀⡸⠰⣉⣉⡇   ⠉⠢⡙⢄     │
    │    ⡰⢁⠔⠁ ⢀    ⡈ ⢀⠈ ⣀⡀⢀  ⡀⠈⢆⠑⡄   │
    │   ⡼⢠⠃  ⡠⠋⢢   ⡧⠤⢼⢠⠊ ⡇⢸⠤⠤⡇  ⢣⠘⡄  │
    │   ⡇⡎   ⢧⡞⡼⠂  ⠣⡠⠊⠈⠢⣀⡇⠈⢢⡔⠁  ⠈⡆⢣  │
    │   ⡇⢣          ⢀⢆          ⢀⠇⡎  │
    │   ⠹⡈⢢⡀       ⢀⠜⠈⢆        ⢀⠎⡰⠁  │
    │ ⢀⢶⡠⠜⠣⡈⠢⠤⣀⣀⣀⠤⠒⣁⡠⠦⢄⡑⠢⢄⣀⣀⡠⠤⠊⡡⠊    │
    │⢀⡮⠬⠕⠂ ⠈⠉⠒⠒⠤⠖⠒⠉    ⠈⠑⠒⠢⠔⠒⠒⠉ ⢀⣀⣴  │
    │                            ⢱⡜⠓⠆│
    │                            ⠈   │
    ╰────────────────────────────────╯
    """
  stderr = "257 strokes and 26 jumps, in 50 loops of 1,920 samples (20.0 ms)\n"
  with_tool(() => {
    expect run_command("sound --message 'Ada ♥ Bo' --seed 13 --length 1s --flip both -o card.wav")
      == CommandResult { stderr }
    expect run_command("show card.wav --still --rows 16") == CommandResult { stdout: "{picture}\n" }
  })
}

test "--flip needs x, y or both, and only sound takes it" with scenarios {
  command = each(
    "sound flag.txt --flip z -o flag.wav",
    "sound flag.txt --flip X -o flag.wav",
    "sound flag.txt --flip b -o flag.wav",
    "sound flag.txt --flip none -o flag.wav",
    "sound flag.txt --flip '' -o flag.wav",
    "sound flag.txt --flip= -o flag.wav",
    "sound flag.txt --flip -o flag.wav",
    "sound flag.txt -o flag.wav --flip",
    "draw --seed 13 --flip x",
    "trace flag.txt --flip x",
    "show flag.txt --flip x",
  )
  with_tool(() => {
    write_file("flag.txt", flag)
    result = run_command(command)
    expect result.exit_code == 2 and result.stdout == "" and result.stderr.contains("flip")
    expect read_file_bytes("flag.wav") is none
  })
}

fn overwrite_refusal(out: Str) -> CommandResult {
  refusal(1, "{out}: saving would overwrite a file that isn't a sound")
}

test "a sound replaces an old one, and not a piped drawing or a picture" with scenarios {
  with_tool(() => {
    expect run_command("sound - -o kite", input: kite) == overwrite_refusal("kite")
    expect read_file("kite") == kite

    write_file("rose.svg", heart_picture)
    expect run_command("sound -o rose.svg").exit_code == 1
    expect read_file("rose.svg") == heart_picture

    write_file("old.wav", "RIFF1234WAVE, cut short")
    stderr = "5 strokes and 1 jump, in 500 loops of 1,920 samples (20.0 ms)\n"
    expect run_command("sound kite -o old.wav") == CommandResult { stderr }
  })
}

// Each command has two faults, which are next to each other in the order of refusals.
test "of two reasons to refuse a sound, the earlier is given" with scenarios {
  with_tool(() => {
    write_file("notes.txt", "Not a sound, but the length is refused first.\n")
    expect run_command("sound kite --seed 1 -o -", has_terminal: true)
      == refusal(1, "a WAV file would garble the terminal, so name a file or use a pipe")
    expect run_command("sound kite --seed 1 -o kite")
      == refusal(1, "--message and --seed make up a drawing, so they can't be used with one")
    expect run_command("sound bad -o bad") == refusal(1, "the sound would overwrite the drawing")
    expect run_command("sound - --length 4h -o a.wav", input: "# blank")
      == refusal(1, "-: the drawing has no strokes")
    expect run_command("sound kite --length 4h -o notes.txt")
      == refusal(1, "the sound would be over 4 GB, which is more than a WAV file can hold")
  })
}

type Place = Int where 0 <= it <= 16

// Each file begins as a WAV does, but for one byte that's changed, and is cut off somewhere.
test "a file is replaced only if it's empty or begins as a WAV does" (
  changed: Place,
  byte: u8,
  size: Place,
) with scenarios {
  var before = copy "RIFF1234WAVE and more".bytes
  before[changed] = byte
  before.truncate(each(size, before.size))
  is_sound = before.size >= 12 and before.starts_with("RIFF") and before[8..].starts_with("WAVE")
  source = each("kite", "-", "--seed 1")
  with_tool(() => {
    write_file("out", before)
    result = run_command("sound {source} -o out --length 1ms --rate 8000", input: kite)
    if before.is_empty() or is_sound {
      expect result.exit_code == 0 and wav.read(read_file_bytes("out") else []).rate == 8000
    } else {
      expect result == overwrite_refusal("out") and read_file_bytes("out") == before
    }
  })
}

test "a drawing that's put there while the sound is being written is kept" with scenarios {
  operation = each(1..=40)
  with_tool(() => {
    (result, bytes_on_disk) = sim.pause_at_file_operation(
      operation,
      1m,
      () => run_command("sound kite -o out --length 3s"),
      _ => {
        count = scenarios.main_host().edit_disk(disk => disk.files.values().sum(file => file.size))
        write_file("out", kite)
        count
      },
    )

    if operation == 40 { expect bytes_on_disk is none }  // So no operation was left out.

    // The sound has over a million bytes, and is written in large pieces. No program can notice
    // a file that comes at the very end.
    if bytes_on_disk is some(count) and count < 600_000 {
      expect result == overwrite_refusal("out") and read_file("out") == kite
    }
  })
}

test "dots that are 1,000 units apart are shown as dots" with scenarios {
  dots = List.filled_by(65, i => dot(1000 * i - 32_000, 0))
  blank = "│{" ".repeat(64)}│\n"
  stdout = "╭{"─".repeat(64)}╮\n{blank.repeat(15)}"
    + "│ ⡀⡀⡀⡀⡀⡀⡀⡀⡀⡀⣀⢀⢀⢀⢀⢀⢀⢀⢀⢀⢀⡀⡀⡀⡀⡀⡀⡀⡀⡀⡀⣀⢀⢀⢀⢀⢀⢀⢀⢀⢀⡀⡀⡀⡀⡀⡀⡀⡀⡀⡀⣀⢀⢀⢀⢀⢀⢀⢀⢀⢀⢀ │\n"
    + "{blank.repeat(16)}╰{"─".repeat(64)}╯\n"
  with_tool(() => {
    expect_report(dots, "--refresh 2000 --length 1s", "in 1,477 loops of 65 samples")
    expect run_command("show out.wav --still --rows 32") == CommandResult { stdout }
  })
}

test "a circle that's drawn as one arc becomes a sound" with scenarios {
  ring = `<svg><path d="M90 50A40 40 0 1 1 90 49.99999999999999"/></svg>`
  with_tool(() => {
    result = run_command("sound - --refresh 1000 --length 1s -o ring.wav", input: ring)
    expect result.exit_code == 0 and result.stderr.contains("0 jumps, in 245 loops of 393 samples")
  })
}

fn expect_flip_refused(options: Str) {
  with_tool(() => {
    result = run_command("sound - -o kite.wav {options}", input: kite)
    expect result.exit_code == 2 and result.stdout == "" and result.stderr.contains("--flip")
    expect read_file_bytes("kite.wav") is none
  })
}

test "a second --flip doesn't hide the first" with scenarios {
  expect_flip_refused(each("--flip z --flip y", "--flip x --flip y"))
}

test "--flip can't be repeated in any way" (first: Flip, second: Flip, third: Flip?)
    with scenarios {
  (joint, between) = (each(" ", "="), each(" ", " --length 1ms "))
  flips = [some(first), some(second), third].filter_map(flip => flip)
  expect_flip_refused(flips.map(flip => "--flip{joint}{flip.name}").join(between))
}

test "any other option that's repeated has its last value" with scenarios {
  with_tool(() => expect_report([heart(100)], "--length 9s --flip x --length 20ms", "in 1 loop of"))
}

test "a message or a file's name isn't taken for a second --flip" with scenarios {
  words = each("--seed 1 --message=--flip", "-- --flip")
  with_tool(() => {
    write_file("--flip", kite)
    expect run_command("sound -o a.wav --length 1ms --flip x {words}").exit_code == 0
  })
}
