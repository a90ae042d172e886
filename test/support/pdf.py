"""Reads what Chromium put on each page of a PDF. Places are in millimeters from the top left."""
import re
import zlib
from dataclasses import dataclass, field

MILLIMETERS = 25.4 / 72


@dataclass
class Shape:
    """The box round a path, as far as it isn't clipped."""
    box: tuple
    is_filled: bool

    @property
    def size(self):
        return (self.box[2] - self.box[0], self.box[3] - self.box[1])

    @property
    def middle(self):
        return ((self.box[0] + self.box[2]) / 2, (self.box[1] + self.box[3]) / 2)


@dataclass
class Page:
    size: tuple
    shapes: list = field(default_factory=list)
    texts: list = field(default_factory=list)  # Each is its words, and where they begin.


def read(pdf):
    objects = dict(re.findall(rb"(\d+) 0 obj(.*?)endobj", pdf, re.S))

    def stream(number):
        return zlib.decompress(objects[number].split(b"stream\n", 1)[1]).decode("latin-1")

    def letters_of(font):
        table = stream(re.search(rb"/ToUnicode (\d+)", objects[font])[1]).split("endcodespacerange")[1]
        rows = re.findall(r"^<(\w+)> (?:<(\w+)> )?<(\w{4})\w*>$", table, re.M)
        return {glyph: chr(int(letter, 16) + glyph - int(first, 16))
                for first, last, letter in rows
                for glyph in range(int(first, 16), int(last or first, 16) + 1)}

    pages = []
    for body in objects.values():
        if re.match(rb"\s*<</Type /Page\s", body):
            size = re.search(rb"/MediaBox \[0 0 (\S+) (\S+)\]", body).groups()
            fonts = {name.decode(): letters_of(font) for name, font in re.findall(rb"(/F\d+) (\d+) 0 R", body)}
            pages.append(Page(tuple(float(length) * MILLIMETERS for length in size)))
            draw(pages[-1], stream(re.search(rb"/Contents (\d+)", body)[1]), fonts)
    return pages


def apply(matrix, x, y):
    a, b, c, d, e, f = matrix
    return (a * x + c * y + e, b * x + d * y + f)


def compose(outer, inner):
    linear = (*outer[:4], 0, 0)
    return (*apply(linear, *inner[:2]), *apply(linear, *inner[2:4]), *apply(outer, *inner[4:]))


def clipped_box(points, clip):
    xs, ys = zip(*points)
    return (max(min(xs), clip[0]), max(min(ys), clip[1]), min(max(xs), clip[2]), min(max(ys), clip[3]))


def draw(page, content, fonts):
    matrix, clip = (MILLIMETERS, 0, 0, -MILLIMETERS, 0, page.size[1]), (0, 0, *page.size)
    saved, points, operands, is_white = [], [], [], False
    for word in re.findall(r"<<.*?>>|\S+", content, re.S):
        if not re.fullmatch(r"[A-Za-z]+\*?", word):
            operands.append(word)
            continue

        numbers = [float(operand) for operand in operands if operand[0] in "-.0123456789"]
        if word == "q":
            saved.append((matrix, clip, is_white))
        elif word == "Q":
            matrix, clip, is_white = saved.pop()
        elif word == "cm":
            matrix = compose(matrix, numbers)
        elif word == "rg":
            is_white = numbers == [1, 1, 1]
        elif word in ("m", "l", "c"):
            points.append(apply(matrix, *numbers[-2:]))
        elif word == "re":
            x, y, width, height = numbers
            points += [apply(matrix, x, y), apply(matrix, x + width, y + height)]
        elif word in ("W", "W*"):
            clip = clipped_box(points, clip)
        elif word in ("f", "f*", "S", "n"):
            if word == "S" or (word != "n" and not is_white):
                page.shapes.append(Shape(clipped_box(points, clip), word != "S"))
            points = []
        elif word == "Tf":
            letters = fonts[operands[0]]
        elif word == "Tm":
            page.texts.append(["", apply(matrix, *numbers[4:])])
        elif word == "Tj":
            page.texts[-1][0] += "".join(letters[int(glyph, 16)] for glyph in re.findall(r"\w{4}", operands[0]))
        operands = []
