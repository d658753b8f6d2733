#!/usr/bin/env python3
# Exports a log whose station name and units hold every character that a log can, and some markup.
# A real XML parser has to read the same text back, but for the characters that XML can't hold.
import os
import re
import subprocess
from xml.etree import ElementTree

LINE_BREAKS = "\n\r\v\f\x85\u2028\u2029"
characters = (chr(code) for code in range(0x110000) if not 0xD800 <= code <= 0xDFFF)
text = "".join(c for c in characters if c not in LINE_BREAKS) + "</Name><!-- ]]> &amp; &#0; <?x"
quoted = '"' + text.replace('"', '\\"') + '"'

with open("log", "w", encoding="utf-8") as log:
    log.write(f"""
        sensor GOOD input={quoted} output=V gain=1
        sensor BAD input=Pa output={quoted} gain=1
        recorder R input=V gain=1 paths=1,2
        instrument G model=GOOD
        instrument B model=BAD
        instrument R model=R
        station RIM name={quoted} latitude=0 longitude=0 elevation=0
        visit 2024-01-01 RIM
          install G B R
          plug G R:1
          plug B R:2
          record GOOD R:1 rate=1
          record BAD R:2 rate=1
        """)

printed = subprocess.check_output([os.environ["PROGRAM"], "stationxml", "log", "--network", "VO"])
document = ElementTree.fromstring(printed)
expected = re.sub("[^\t\n\r -\ud7ff\ue000-\ufffd\U00010000-\U0010ffff]", "\ufffd", text)
assert document.findtext(".//{*}Site/{*}Name") == expected
assert document.findtext(".//{*}InputUnits/{*}Name") == expected
problem = f"mismatched units: B:1 gives {expected} but R:2 takes V"
assert document.findtext(".//{*}Comment/{*}Value") == problem
