// `sound --out`: where a sound may go, and how it's saved.
import sim
import server/scenarios {
  CommandResult, check_all_or_nothing, read_file, read_file_bytes, run_command, write_file,
}
import ./main { heart_picture, kite, refusal, with_tool }
import ./wav

fn overwrite_refusal(out: Str) -> CommandResult {
  refusal(1, "{out}: saving would overwrite a file that isn't a sound")
}

test "a sound isn't written to a terminal" with scenarios {
  with_tool(() => {
    expect run_command("sound kite -o -", has_terminal: true)
      == refusal(1, "a WAV file would garble the terminal, so name a file or use a pipe")
  })
}

test "a sound isn't saved over its drawing or its picture" with scenarios {
  with_tool(() => {
    expect run_command("sound kite -o ./kite")
      == refusal(1, "the sound would overwrite the drawing")
    expect read_file("kite") == kite

    write_file("heart.svg", heart_picture)
    expect run_command("sound heart.svg -o heart.svg")
      == refusal(1, "the sound would overwrite the drawing")
  })
}

test "a sound replaces an old one, and not a piped drawing or a picture" with scenarios {
  with_tool(() => {
    expect run_command("sound - -o kite", input: kite) == overwrite_refusal("kite")
    expect read_file("kite") == kite

    write_file("rose.svg", heart_picture)
    expect run_command("sound -o rose.svg").exit_code == 1
    expect read_file("rose.svg") == heart_picture

    write_file("old.wav", "RIFF1234WAVE, cut short")
    stderr = "5 strokes and 1 jump, in 500 loops of 1,920 samples (20.0 ms)\n"
    expect run_command("sound kite -o old.wav") == CommandResult { stderr }
  })
}

type Place = Int where 0 <= it <= 16

// Each file begins as a WAV does, but for one byte that's changed, and is cut off somewhere.
test "a file is replaced only if it's empty or begins as a WAV does" (
  changed: Place,
  byte: u8,
  size: Place,
) with scenarios {
  var before = copy "RIFF1234WAVE and more".bytes
  before[changed] = byte
  before.truncate(each(size, before.size))
  is_sound = before.size >= 12 and before.starts_with("RIFF") and before[8..].starts_with("WAVE")
  source = each("kite", "-", "--seed 1")
  with_tool(() => {
    write_file("out", before)
    result = run_command("sound {source} -o out --length 1ms --rate 8000", input: kite)
    if before.is_empty() or is_sound {
      expect result.exit_code == 0 and wav.read(read_file_bytes("out") else []).rate == 8000
    } else {
      expect result == overwrite_refusal("out") and read_file_bytes("out") == before
    }
  })
}

test "a drawing that's put there while the sound is being written is kept" with scenarios {
  operation = each(1..=40)
  with_tool(() => {
    (result, bytes_on_disk) = sim.pause_at_file_operation(
      operation,
      1m,
      () => run_command("sound kite -o out --length 3s"),
      _ => {
        count = scenarios.main_host().edit_disk(disk => disk.files.values().sum(file => file.size))
        write_file("out", kite)
        count
      },
    )

    if operation == 40 { expect bytes_on_disk is none }  // So no operation was left out.

    // The sound has over a million bytes, and is written in large pieces. No program can notice
    // a file that comes at the very end.
    if bytes_on_disk is some(count) and count < 600_000 {
      expect result == overwrite_refusal("out") and read_file("out") == kite
    }
  })
}

// Each command has two faults, which are next to each other in the order of refusals.
test "of two reasons to refuse a sound, the earlier is given" with scenarios {
  with_tool(() => {
    write_file("notes.txt", "Not a sound, but the length is refused first.\n")
    expect run_command("sound kite --seed 1 -o -", has_terminal: true)
      == refusal(1, "a WAV file would garble the terminal, so name a file or use a pipe")
    expect run_command("sound kite --seed 1 -o kite")
      == refusal(1, "--message and --seed make up a drawing, so they can't be used with one")
    expect run_command("sound bad -o bad") == refusal(1, "the sound would overwrite the drawing")
    expect run_command("sound - --length 4h -o a.wav", input: "# blank")
      == refusal(1, "-: the drawing has no strokes")
    expect run_command("sound kite --length 4h -o notes.txt")
      == refusal(1, "the sound would be over 4 GB, which is more than a WAV file can hold")
  })
}

test "a save that fails exits with 3" with scenarios {
  with_tool(() => {
    expect run_command("sound kite -o none/a.wav")
      == refusal(3, "none/a.wav: no such file or folder")
  })
}

test "whatever fails, the sound file is whole or absent" with scenarios {
  with_tool(() => check_all_or_nothing("sound kite -o a.wav --length 1ms --rate 8000"))
}
