"""Reads the text of a PDF that Chromium wrote, and where on its sheets that is."""
import collections
import re
import zlib

# A stretch of one line. It starts `x` points from the sheet's left edge, and `y` from its top.
Run = collections.namedtuple("Run", "sheet x y text")

MARGIN = 27  # in points. Chromium cuts off whatever it draws there.


def runs_in(pdf):
    """Returns the runs that can be seen, in the order that they were drawn."""
    objects = dict(re.findall(rb"(\d+) 0 obj\n(.*?)\nendobj", pdf, re.S))

    def stream(holder, key):
        head, data = objects[re.search(key + rb" (\d+) 0 R", holder)[1]].split(b"stream\n", 1)
        return (zlib.decompress(data) if b"/FlateDecode" in head else data).decode("latin1")

    runs = []
    sheets = [body for body in objects.values() if body.startswith(b"<</Type /Page\n")]
    for number, sheet in enumerate(sheets):
        width, height = map(float, re.search(rb"/MediaBox \[0 0 (\S+) (\S+)\]", sheet).groups())
        fonts = {
            name.decode(): letters_of(stream(objects[font], b"/ToUnicode"))
            for name, font in re.findall(rb"(/F\d+) (\d+) 0 R", sheet)
        }
        for x, y, text in texts_in(stream(sheet, b"/Contents"), fonts):
            if MARGIN < x < width - MARGIN and MARGIN < y < height - MARGIN:
                runs.append(Run(number, x, height - y, text))
    return runs


def letters_of(font_map):
    """Returns the text of each of a font's glyphs."""
    letters = {}
    for glyph, text in re.findall(r"^<(\w+)> <(\w+)>$", font_map.split("endcodespacerange")[1], re.M):
        letters[int(glyph, 16)] = bytes.fromhex(text).decode("utf-16-be")
    for bounds in re.findall(r"^<(\w+)> <(\w+)> <(\w+)>$", font_map, re.M):
        first, last, letter = (int(it, 16) for it in bounds)
        letters.update({first + step: chr(letter + step) for step in range(last - first + 1)})
    return letters


def texts_in(drawing, fonts):
    """Yields each run's place and text. A page is only ever scaled and moved, and never turned."""
    frames = [(1, 1, 0, 0)]
    for line in filter(None, drawing.splitlines()):
        *values, command = line.split()
        x_scale, y_scale, left, bottom = frames[-1]
        if command == "q":
            frames.append(frames[-1])
        elif command == "Q":
            frames.pop()
        elif command in ("cm", "Tm"):
            across, _, _, up, x, y = map(float, values)
            place = (left + x * x_scale, bottom + y * y_scale)
            if command == "cm":
                frames[-1] = (across * x_scale, up * y_scale, *place)
        elif command == "BT":
            text = ""
        elif command == "Tf":
            letters = fonts[values[0]]
        elif command == "Tj":
            text += "".join(letters[int(glyph, 16)] for glyph in re.findall(r"\w{4}", values[-1]))
        elif command == "ET":
            yield *place, text
