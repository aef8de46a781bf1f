#!/usr/bin/env python3
# Gives the built program's pages to a real XML parser. A browser shows an error in place of a page
# that isn't well-formed, and the tests in src/ read pages too loosely to notice.
import os
import subprocess
from xml.etree import ElementTree

for grade in ["easy", "medium", "hard"]:
    for seed in [*range(40), 2**64 - 1]:
        for page in ["sheet", "key"]:
            options = ["--grade", grade, "--seed", str(seed), "--print", page]
            svg = subprocess.check_output([os.environ["PROGRAM"], *options])
            try:
                root = ElementTree.fromstring(svg)
            except ElementTree.ParseError as error:
                raise SystemExit(f"{' '.join(options)}: {error}")
            assert root.tag == "{http://www.w3.org/2000/svg}svg", options
