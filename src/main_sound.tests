// `sound`: what it makes of a drawing or a picture, and what it reports.
import server/scenarios { CommandResult, read_file, read_file_bytes, run_command, write_file }
import ./drawing
import ./helpers { Spread, dot, heart, point, scribble, wav_file }
import ./main { expect_report, heart_picture, kite, refusal, with_tool }
import ./sound { Timing }
import ./wav

test "a drawing becomes a sound, from a file or a pipe" with scenarios {
  with_tool(() => {
    expect run_command("sound kite -o a.wav --length 0.04s")
      == CommandResult { stderr: "5 strokes and 1 jump, in 2 loops of 1,920 samples (20.0 ms)\n" }

    file = read_file_bytes("a.wav") else []
    expect wav.read(file).rate == 96_000 and wav.read(file).size() == 3840

    expect run_command("sound - -o b.wav --length 0.04s", input: kite).exit_code == 0
    expect read_file_bytes("b.wav") == file
  })
}

// The claims stop at `render` and `Sound.write`, so this checks what main does around them.
test "the saved file is the rendered loop, over and over" (seed: Int, spread: Spread)
    with scenarios {
  scribbled = scribble(seed, 4, spread)
  text = drawing.format(scribbled.strokes.map(stroke => [stroke.from, stroke.to].list()))
  rendered = sound.render(scribbled, Timing { rate: 8000, refresh: 9, length: 0.3s })
  samples = List.filled(rendered.loops, rendered.one_loop).flat_map(one_loop => one_loop)
  with_tool(() => {
    command = "sound - -o a.wav --rate 8000 --refresh 9 --length 0.3s"
    expect run_command(command, input: text).exit_code == 0
    expect read_file_bytes("a.wav") == wav_file(samples, 8000)
  })
}

test "short strokes don't slow the loop" with scenarios {
  cut_line = List.filled_by(101, i => point(i - 30_000, -30_000)) + [point(30_000, -30_000)]
  square = cut_line + [point(30_000, 30_000), point(-30_000, 30_000), point(-30_000, -30_000)]
  with_tool(() => {
    expect_report([cut_line], "", "500 loops of 1,920 samples")
    expect_report([square], "--refresh 1000 --length 1s", "205 loops of 469 samples")
    for count in [100, 800, 3000, 20_000] {
      expect_report([heart(count)], "--length 20ms", "1 loop of 1,920 samples (20.0 ms)")
    }
  })
}

test "a dot takes one step of the loop" with scenarios {
  square = [(-1, -1), (1, -1), (1, 1), (-1, 1), (-1, -1)].map(((x, y)) => {
    point(30_000 * x, 30_000 * y)
  })

  grid = List.filled_by(200, i => dot(i / 10 * 2000 - 19_000, i % 10 * 2000 - 9000))
  line = [point(-25_500, 100), point(25_500, 100)].list()
  row = List.filled_by(50, i => [point(1300 * i - 32_000, 0), point(1300 * i - 32_000, 1)].list())
  with_tool(() => {
    expect_report([square] + grid, "", "500 loops of 1,920 samples")
    expect_report([line] + row, "--rate 1000 --length 1s", "7 loops of 150 samples")
    expect_report([line] + row, "--rate 7550 --length 1s", "50 loops of 151 samples")
  })
}

test "a stroke that's listed twice is one, and one that partly overlaps it is another"
    with scenarios {
  with_tool(() => {
    result = run_command("sound - -o out.wav --length 1ms", input: "0,0 4,0\n4,0 0,0\n2,0 6,0\n")
    expect result.exit_code == 0 and result.stderr.starts_with("2 strokes and")
  })
}

test "a drawing's lines may end in LF, CR LF or CR" with scenarios {
  roof = "# a roof\r0,0 4,0 4,0 2,3  # 9,9\r\n\r2,3 0,0\r"
  with_tool(() => {
    expect run_command("sound - --length 9s --length 30ms -o roof.wav", input: roof)
      == CommandResult { stderr: "3 strokes and 0 jumps, in 2 loops of 1,920 samples (20.0 ms)\n" }
    expect run_command("sound - -o bad.wav", input: "# a kite\r0,0 2,3\r\n\n0,4 32768,0\n")
      == refusal(1, "-: line 4: point 2 isn't X,Y with whole numbers from -32768 to 32767")
  })
}

test "a slow loop comes with advice on how to see all of it" with scenarios {
  with_tool(() => {
    expect run_command("sound kite -o a.wav --length 1ms --rate 1000 --refresh 2").stderr.lines()
      == [
        "5 strokes and 1 jump, in 1 loop of 500 samples (500.0 ms)",
        "a loop outlasts the glow, so show it with --still or --fade 1.5s",
      ]
  })
}

test "a sound that can't be made is refused, and nothing is written" with scenarios {
  with_tool(() => {
    expect run_command("sound none -o a.wav") == refusal(1, "none: no such file or folder")
    expect run_command("sound bad -o a.wav")
      == refusal(1, "bad: line 2: point 1 isn't X,Y with whole numbers from -32768 to 32767")
    expect run_command("sound - -o a.wav", input: "0,0 1,1\n2,2 2,2")
      == refusal(1, "-: line 2: a path needs two different points")
    expect run_command("sound - -o a.wav", input: "# blank")
      == refusal(1, "-: the drawing has no strokes")
    expect run_command("sound kite -o a.wav --length 4h")
      == refusal(1, "the sound would be over 4 GB, which is more than a WAV file can hold")
    for option in ["--length 0s", "--rate 0", "--rate 1073741824", "--refresh 0"] {
      expect run_command("sound kite -o a.wav {option}").exit_code == 2
    }

    expect read_file("a.wav") is none and read_file("kite") == kite
  })
}

test "a picture becomes a sound" with scenarios {
  with_tool(() => {
    result = run_command("sound - -o heart.wav", input: "\n  {heart_picture}\n")
    expect result.exit_code == 0 and result.stdout == ""
    expect result.stderr.contains("in 500 loops of 1,920 samples")
  })
}

test "a picture sounds the same as its traced drawing" with scenarios {
  overlaps = `<svg><rect width="4" height="3"/><path d="M4 0H0M9 9z"/><circle r="2"/></svg>`
  picture = each(heart_picture, "\u{feff}\r\n\t {overlaps}")
  with_tool(() => {
    traced = run_command("trace -", input: picture).stdout
    result = run_command("sound - -o a.wav --length 1ms", input: picture)
    expect result.exit_code == 0
    expect run_command("sound - -o b.wav --length 1ms", input: traced) == result
    expect read_file_bytes("a.wav") == read_file_bytes("b.wav")
  })
}

test "a circle that's drawn as one arc becomes a sound" with scenarios {
  ring = `<svg><path d="M90 50A40 40 0 1 1 90 49.99999999999999"/></svg>`
  with_tool(() => {
    result = run_command("sound - --refresh 1000 --length 1s -o ring.wav", input: ring)
    expect result.exit_code == 0 and result.stderr.contains("0 jumps, in 245 loops of 393 samples")
  })
}

test "a picture that's refused makes no sound" with scenarios {
  picture = `<svg xmlns="http://www.w3.org/2000/svg">`
    + `<circle r="9"/><polygon points="0,0 4,0 2"/></svg>`
  with_tool(() => {
    write_file("odd.svg", picture + "\n")
    expect run_command("sound odd.svg -o odd.wav")
      == refusal(1, `odd.svg: line 1: <polygon>: "points" can't be read`)
    expect read_file("odd.wav") is none
  })
}
