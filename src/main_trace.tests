// `trace`: whole SVG files, and what it prints for them.
import server/scenarios { CommandResult, run_command, write_file }
import ./main { refusal, with_tool }

test "a picture is traced, from a file or a pipe" with scenarios {
  picture = `<svg xmlns="http://www.w3.org/2000/svg" viewBox="0 0 100 100">`
    + `<polygon points="0,0 40,0 20,30"/><rect x="15px" y="5" width="10" height="5"/></svg>`
  stdout = "-32000,24000 32000,24000 0,-24000 -32000,24000\n"
    + "-8000,16000 8000,16000 8000,8000 -8000,8000 -8000,16000\n"
  with_tool(() => {
    write_file("kite.svg", picture + "\n")
    expect run_command("trace kite.svg") == CommandResult { stdout }
    expect run_command("trace -", input: picture) == CommandResult { stdout }
  })
}

test "an editor's file is traced, without its hidden layer" with scenarios {
  picture = """
    <?xml version="1.0" encoding="UTF-8" standalone="no"?>
    <!DOCTYPE svg PUBLIC "-//W3C//DTD SVG 1.1//EN" "svg11.dtd">
    <!-- An editor's file, with a hidden layer -->
    <svg xmlns="http://www.w3.org/2000/svg" xmlns:editor="urn:editor" width="210mm" height="297mm">
      <title>Ada &amp; Bo</title>
      <editor:view zoom="2"/>
      <defs><rect id="spare" width="900" height="900"/></defs>
      <g style="display:none"><text>not yet</text><circle r="500"/></g>
      <g transform="translate(100 50) scale(2)">
        <line x2="10" stroke="red"/>
        <g transform="rotate(90)"><polyline points="0 0 5 0 5 -2" transform="translate(0,-10)"/></g>
        <line y2="5" transform='skewX(45)'/>
      </g>
    </svg>
    """
  stdout = "-32000,13333 21333,13333\n21333,13333 21333,-13333 32000,-13333\n"
    + "-32000,13333 -5333,-13333\n"
  with_tool(() => {
    write_file("layers.svg", picture + "\n")
    expect run_command("trace layers.svg") == CommandResult { stdout }
  })
}

test "a path's short spellings are read" with scenarios {
  picture = `<svg><path d="M0 0h10v5H0zm2.5 1 .5.5-1e0,2M8 1V2 2l1 1zL8 4m0 0"/></svg>`
  stdout = """
    -32000,16000 32000,16000 32000,-16000 -32000,-16000 -32000,16000
    -16000,9600 -12800,6400 -19200,-6400
    19200,9600 19200,3200 25600,-3200 19200,9600
    19200,9600 19200,-9600
    """
  with_tool(() => {
    expect run_command("trace -", input: picture) == CommandResult { stdout: stdout + "\n" }
  })
}

test "an icon is traced without its unpainted frame" with scenarios {
  picture = """
    <svg xmlns="http://www.w3.org/2000/svg" viewBox="0 0 24 24" fill="none">
    <path d="M0 0h24v24H0z"/>
    <g stroke="currentColor">
    <path d="M12 2v12"/>
    <path d="M12 22h.00001"/>
    <path d="M0 0 99 99" stroke="red" style="stroke: none"/>
    <circle cx="50" cy="50" r="0"/>
    </g>
    </svg>
    """
  with_tool(() => {
    expect run_command("trace -", input: picture + "\n")
      == CommandResult { stdout: "0,32000 0,-6400\n0,-32000 1,-32000\n" }
  })
}

test "visibility, dashes, a style's transform and flowRoot bring no warning" with scenarios {
  picture = `<svg stroke="red"><line x2="8" visibility="hidden" stroke-dasharray="1"/>`
    + `<path d="M0 2A0 5 0 1 1 4 2a5 5 0 1 1 0 0" style="transform:scale(9)"/>`
    + `<flowRoot><rect width="99" height="99"/></flowRoot></svg>`
  with_tool(() => {
    expect run_command("trace -", input: picture + "\n")
      == CommandResult { stdout: "-32000,8000 32000,8000\n-32000,-8000 0,-8000\n" }
  })
}

test "a picture that can't be traced is refused, and nothing is printed" with scenarios {
  picture = `<svg xmlns="http://www.w3.org/2000/svg">`
    + `<circle r="9"/><text x="1" y="2">Be mine</text></svg>`
  with_tool(() => {
    expect run_command("trace none") == refusal(1, "none: no such file or folder")
    expect run_command("trace -", input: picture)
      == refusal(1, "-: line 1: <text> can't be traced, so convert it to paths")
    expect run_command("trace -", input: "<svg/>")
      == refusal(1, "-: the picture has nothing to draw")
    expect run_command("trace").exit_code == 2
  })
}

test "a picture that's cut short is refused, and none of it is printed" with scenarios {
  picture = `<svg xmlns="http://www.w3.org/2000/svg"><path d="M0 0 4 4"/><g><path d="M1 0 4`
  with_tool(() => {
    write_file("cut.svg", picture)
    result = run_command("trace cut.svg")
    expect result.exit_code == 1 and result.stdout == ""
    expect result.stderr.starts_with("valentine: cut.svg: the XML is damaged: ")
  })
}

test "a picture in UTF-7 is refused, with advice" with scenarios {
  picture = `<?xml version="1.0" encoding="UTF-7"?><svg><title>+JmU-</title><line x2="1"/></svg>`
  with_tool(() => {
    expect run_command("trace -", input: picture + "\n")
      == refusal(1, "-: the picture's encoding can't be read, so save it as UTF-8")
  })
}
