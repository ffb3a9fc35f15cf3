#!/usr/bin/env python3
"""Checks where $PROGRAM will write a sound, however the place is named or redirected."""
import contextlib
import itertools
import os
import pathlib
import pty
import socket
import subprocess

PROGRAM = os.environ["PROGRAM"]
KITE = b"0,0 2,3 0,4 -2,3 0,0 0,-2\n"
SOUND = '"$PROGRAM" sound --length 1ms'

# The ways to reach the file that's called NAME.
NAMES = ["NAME", "./NAME", "NAME.link", "NAME.hard"]
INPUTS = NAMES + ["- < NAME", "- <> NAME", "- < NAME.link", "/dev/stdin < NAME"]
OUTPUTS = NAMES + ["- >> NAME", "- 1<> NAME", "/dev/stdout >> NAME"]


def make_file(name, contents):
    for path in [name, f"{name}.link", f"{name}.hard"]:
        pathlib.Path(path).unlink(missing_ok=True)
    pathlib.Path(name).write_bytes(contents)
    os.symlink(name, f"{name}.link")
    os.link(name, f"{name}.hard")


def check_drawing_is_kept():
    for source, target, name in itertools.product(INPUTS, OUTPUTS, ["kite", "other"]):
        make_file("kite", KITE)
        make_file("other", b"")
        command = f"{SOUND} {source.replace('NAME', 'kite')} -o {target.replace('NAME', name)}"
        result = subprocess.run(command, shell=True, capture_output=True)
        assert pathlib.Path("kite").read_bytes() == KITE, f"{command} changed the drawing"
        assert result.returncode == (1 if name == "kite" else 0), f"{command}: {result.stderr}"


def check_only_a_sound_is_replaced():
    sounds = [b"", b"RIFF\0\0\0\0WAVE", b"RIFF1234WAVE, cut short"]
    others = [KITE, b"<svg/>", b"\n", b"RIFF1234WAV", b"RIFF1234WEBPVP8 "]
    sources = ["kite", "-", "--seed 1"]
    targets = NAMES + ["/dev/stdout 1<> NAME"]
    make_file("kite", KITE)
    for before, source, target in itertools.product(sounds + others, sources, targets):
        make_file("other", before)
        names = sorted(os.listdir())
        command = f"{SOUND} {source} -o {target.replace('NAME', 'other')}"
        result = subprocess.run(command, shell=True, input=KITE, capture_output=True)
        case = f"{command}, over {before}: {result.stderr}"
        assert result.returncode == (0 if before in sounds else 1), case
        assert sorted(os.listdir()) == names and os.path.islink("other.link"), case
        if before in others:
            assert b"overwrite" in result.stderr, case
            for name in ["other", "other.hard"]:
                assert pathlib.Path(name).read_bytes() == before, case


def check_socket_is_used_both_ways():
    ours, theirs = socket.socketpair()
    ours.sendall(KITE)
    ours.shutdown(socket.SHUT_WR)
    subprocess.run(f"{SOUND} - -o -", shell=True, stdin=theirs, stdout=theirs, check=True)
    assert ours.recv(4) == b"RIFF"


def on_terminal(command):
    """Runs a shell command on a new terminal, and returns its exit code and what was shown."""
    child, terminal = pty.fork()
    if child == 0:
        os.execvp("sh", ["sh", "-c", command])

    shown = b""
    with contextlib.suppress(OSError):  # Linux reports the end of a terminal as an error.
        while chunk := os.read(terminal, 65536):
            shown += chunk

    code = os.waitstatus_to_exitcode(os.waitpid(child, 0)[1])
    os.close(terminal)
    return code, shown


def check_terminal_is_spared():
    """A sound is refused if it would reach the terminal, and is written if it wouldn't."""
    os.symlink("/dev/tty", "terminal.link")
    names = ["-", "/dev/stdout", "/dev/stderr", "/dev/tty", "terminal.link", "$(tty)", "/dev/null"]
    redirections = itertools.product(["", "< /dev/null"], ["", "> out"], ["", "2> err"])
    for name, (stdin, stdout, stderr) in itertools.product(names, redirections):
        elsewhere = {"-": stdout, "/dev/stdout": stdout, "/dev/stderr": stderr, "/dev/null": True}
        command = f"{SOUND} --seed 1 -o {name} {stdin} {stdout} {stderr}"
        code, shown = on_terminal(command)
        assert b"RIFF" not in shown, f"{command} garbled the terminal"
        assert code == (0 if elsewhere.get(name) else 1), f"{command}: {shown}"


check_drawing_is_kept()
check_only_a_sound_is_replaced()
check_socket_is_used_both_ways()
check_terminal_is_spared()
