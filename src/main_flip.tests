// `sound --flip`: what it mirrors, and how it may be given.
import server/scenarios { CommandResult, read_file_bytes, run_command, write_file }
import ./helpers { heart }
import ./main { expect_report, kite, with_tool }
import ./mirror { Flip }

const flag = "0,0 0,4 0,8 6,6 0,4  # a flag that points to the right\n"

test "--flip x mirrors a drawing left to right" with scenarios {
  still = """
    ╭────────────────╮
    │         ⢀⣀⠤⠔⡆  │
    │   ⢀⣀⠤⠔⠒⠉⠁   ⡇  │
    │  ⠈⠓⠢⠤⣀⡀     ⡇  │
    │       ⠈⠉⠒⠢⠤⣀⡇  │
    │             ⡇  │
    │             ⡇  │
    │             ⡇  │
    │             ⠇  │
    ╰────────────────╯
    """
  with_tool(() => {
    write_file("flag.txt", flag)
    expect run_command("sound flag.txt --length 1s --flip x -o flag.wav")
      == CommandResult { stderr: "4 strokes and 1 jump, in 50 loops of 1,920 samples (20.0 ms)\n" }
    expect run_command("show flag.wav --still --rows 8") == CommandResult { stdout: "{still}\n" }
  })
}

test "--flip y mirrors an SVG picture top to bottom" with scenarios {
  ramp = `<svg xmlns="http://www.w3.org/2000/svg"><polygon points="0,0 0,30 40,30"/></svg>`
  still = """
    ╭────────────────╮
    │                │
    │⢰⠒⠒⠒⠒⠒⠒⠒⠒⠒⠒⠒⠒⢒⠖⠂│
    │⢸         ⢀⡠⠊⠁  │
    │⢸       ⡠⠔⠁     │
    │⢸    ⢀⠔⠊        │
    │⢸ ⢀⡠⠊⠁          │
    │⠸⠔⠁             │
    │                │
    ╰────────────────╯
    """
  with_tool(() => {
    expect run_command("sound - --length 1s --rate 48000 --flip y -o ramp.wav", input: "{ramp}\n")
      == CommandResult { stderr: "3 strokes and 0 jumps, in 50 loops of 960 samples (20.0 ms)\n" }
    expect run_command("show ramp.wav --still --rows 8") == CommandResult { stdout: "{still}\n" }
  })
}

test "--flip both turns a card upside down" with scenarios {
  still = """
    ╭────────────────────────────────╮
    │                ⡀               │
    │    ⡸⡆         ⡰⠑⡄              │
    │ ⠠⢖⣒⠃⢑⣢⡤      ⡜⢠⢣⠘⢄        ⡀⡔   │
    │    ⣧⠃      ⡠⠊⡰⠁ ⠑⣌⠢⡀     ⣇⣧⣓⡒⠂ │
    │    ⠈    ⢀⠤⢊⡠⠊   ⢀⠈⠲⢌⠒⢄ ⡠⠜⠓⠒    │
    │       ⢀⠔⢁⠔⠁ ⡎⠉⢱⠰⣉⠉⡇ ⠑⢔⠛⢄       │
    │     ⢀⠔⡡⠔⠁   ⢇⣀⡸⠰⣉⣉⡇   ⠉⠢⡙⢄     │
    │    ⡰⢁⠔⠁ ⢀    ⡈ ⢀⠈ ⣀⡀⢀  ⡀⠈⢆⠑⡄   │
    │   ⡼⢠⠃  ⡠⠋⢢   ⡧⠤⢼⢠⠊ ⡇⢸⠤⠤⡇  ⢣⠘⡄  │
    │   ⡇⡎   ⢧⡞⡼⠂  ⠣⡠⠊⠈⠢⣀⡇⠈⢢⡔⠁  ⠈⡆⢣  │
    │   ⡇⢣          ⢀⢆          ⢀⠇⡎  │
    │   ⠹⡈⢢⡀       ⢀⠜⠈⢆        ⢀⠎⡰⠁  │
    │ ⢀⢶⡠⠜⠣⡈⠢⠤⣀⣀⣀⠤⠒⣁⡠⠦⢄⡑⠢⢄⣀⣀⡠⠤⠊⡡⠊    │
    │⢀⡮⠬⠕⠂ ⠈⠉⠒⠒⠤⠖⠒⠉    ⠈⠑⠒⠢⠔⠒⠒⠉ ⢀⣀⣴  │
    │                            ⢱⡜⠓⠆│
    │                            ⠈   │
    ╰────────────────────────────────╯
    """
  stderr = "257 strokes and 26 jumps, in 50 loops of 1,920 samples (20.0 ms)\n"
  with_tool(() => {
    expect run_command("sound --message 'Ada ♥ Bo' --seed 13 --length 1s --flip both -o card.wav")
      == CommandResult { stderr }
    expect run_command("show card.wav --still --rows 16") == CommandResult { stdout: "{still}\n" }
  })
}

test "--flip needs x, y or both, and only sound takes it" with scenarios {
  command = each(
    "sound flag.txt --flip z -o flag.wav",
    "sound flag.txt --flip X -o flag.wav",
    "sound flag.txt --flip b -o flag.wav",
    "sound flag.txt --flip none -o flag.wav",
    "sound flag.txt --flip '' -o flag.wav",
    "sound flag.txt --flip= -o flag.wav",
    "sound flag.txt --flip -o flag.wav",
    "sound flag.txt -o flag.wav --flip",
    "draw --seed 13 --flip x",
    "trace flag.txt --flip x",
    "show flag.txt --flip x",
  )
  with_tool(() => {
    write_file("flag.txt", flag)
    result = run_command(command)
    expect result.exit_code == 2 and result.stdout == "" and result.stderr.contains("flip")
    expect read_file_bytes("flag.wav") is none
  })
}

fn expect_flip_refused(options: Str) {
  with_tool(() => {
    result = run_command("sound - -o kite.wav {options}", input: kite)
    expect result.exit_code == 2 and result.stdout == "" and result.stderr.contains("--flip")
    expect read_file_bytes("kite.wav") is none
  })
}

test "a second --flip doesn't hide the first" with scenarios {
  expect_flip_refused(each("--flip z --flip y", "--flip x --flip y"))
}

test "--flip can't be repeated in any way" (first: Flip, second: Flip, third: Flip?)
    with scenarios {
  (joint, between) = (each(" ", "="), each(" ", " --length 1ms "))
  flips = [some(first), some(second), third].filter_map(flip => flip)
  expect_flip_refused(flips.map(flip => "--flip{joint}{flip.name}").join(between))
}

test "any other option that's repeated has its last value" with scenarios {
  with_tool(() => expect_report([heart(100)], "--length 9s --flip x --length 20ms", "in 1 loop of"))
}

test "a message or a file's name isn't taken for a second --flip" with scenarios {
  words = each("--seed 1 --message=--flip", "-- --flip")
  with_tool(() => {
    write_file("--flip", kite)
    expect run_command("sound -o a.wav --length 1ms --flip x {words}").exit_code == 0
  })
}
