#!/usr/bin/env python3
"""Gives $PROGRAM a picture in each encoding that Python has, with letters of every byte.

It has to be traced as its UTF-8 copy is, or else refused with the advice to save it as UTF-8.
"""
import encodings.aliases

from program import run

ACCEPTED = """
    UTF-8 UTF-16 US-ASCII ISO-8859-1 ISO-8859-15 latin1 windows-1251 windows-1252 IBM437 KOI8-R
    macintosh TIS-620 EUC-JP EUC-KR Shift_JIS sjis cp932 Big5 Big5-HKSCS GB2312 GBK GB18030 cp949
""".split()
LETTERS = "".join(map(chr, [*range(0xA0, 0xD800), *range(0xE000, 0xFEFF), *range(0xFF00, 0xFFFD)]))

# Each letter is in a quote, a URL, a comment, a name and a CDATA section.
SHAPES = """
<line x2="{0}" y2="9" style="fill:none;font-family:'{1}';stroke:red"/>
<line x2="-9" style="fill:url(#{1});/*{1}*/display:none"/>
<metadata><a{1} a{1}="{1}"><![CDATA[{1}]]></a{1}></metadata>"""


def survives(text, encoding):
    try:
        return text.encode(encoding).decode(encoding) == text
    except (LookupError, UnicodeError):
        return False


def check(encoding, letters):
    picture = f"<svg>{''.join(SHAPES.format(*pair) for pair in enumerate(letters))}</svg>"
    encoded = f'<?xml version="1.0" encoding="{encoding}"?>{picture}'.encode(encoding)
    traced = run("trace", "-", input=encoded)
    if traced.returncode == 0 or encoding in ACCEPTED:
        expected = run("trace", "-", input=picture.encode()).stdout
        assert len(expected.splitlines()) == len(letters), encoding
        assert traced.stdout == expected, f"{encoding} is misread: {traced.stderr}"
    else:
        for refused in [traced, run("sound", "-", "-o", "-", input=encoded)]:
            assert (refused.returncode, refused.stdout) == (1, b""), encoding
            assert b"save it as UTF-8" in refused.stderr, f"{encoding}: {refused.stderr}"


def varied_letters(encoding):
    """Returns a letter for each byte that can be at each place in a letter."""
    letters = filter(lambda letter: survives(letter, encoding), f"x{LETTERS}\U00020087")
    by_byte = {place: letter for letter in letters for place in enumerate(letter.encode(encoding))}
    return sorted({"x", *by_byte.values()})


for encoding in ACCEPTED + sorted(set(encodings.aliases.aliases.values())):
    if survives(SHAPES, encoding):
        letters = varied_letters(encoding)
        for some in [letters, letters[:1], letters[-1:]]:
            check(encoding, some)
