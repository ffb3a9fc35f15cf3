// The valentines that `draw` and `sound` make up.
import server/scenarios { read_file_bytes, run_command }
import ./main { refusal, with_tool }

test "a made-up valentine sounds the same as its printed drawing" with scenarios {
  with_tool(() => {
    drawn = run_command("draw -m 'Ada ♥ Bo' --seed 14").stdout
    expect drawn.starts_with("# A valentine, from seed 14\n0,500 ")
    expect run_command("sound - -o a.wav --length 1ms", input: drawn).exit_code == 0
    expect run_command("sound -m 'Ada ♥ Bo' --seed 14 -o b.wav --length 1ms").exit_code == 0
    expect read_file_bytes("a.wav") == read_file_bytes("b.wav")
  })
}

test "a random valentine gives its seed, so that it can be made again" with scenarios {
  with_tool(() => {
    told = run_command("sound -o a.wav --length 1ms").stderr.lines()[0]
    seed = told.trim_prefix("a valentine, from seed ")
    expect run_command("sound -o b.wav --length 1ms --seed {seed}").exit_code == 0
    expect read_file_bytes("a.wav") == read_file_bytes("b.wav")
  })
}

test "a message that can't be used is refused" with scenarios {
  with_tool(() => {
    for options in ["-m Zoë", "--message Zoë --seed 1"] {
      expect run_command("draw {options}")
        == refusal(1, "the font has no ë (it has A-Z, 0-9 and ! ? . , ' - + & ♥)")
    }

    expect run_command("sound kite -m Hi -o a.wav")
      == refusal(1, "--message and --seed make up a drawing, so they can't be used with one")
  })
}
