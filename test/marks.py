# Makes the marks of the scripts' random jobs.
from collections import namedtuple

CHARACTERS = [chr(code) for code in [*range(33, 127), *range(0xC0, 0x100)] if chr(code) not in "×÷"] + [*"£§€\xa0"] * 4


# `rest` is what follows the position on the mark's line.
class Mark(namedtuple("Mark", "kind width height rest x y", defaults=[0, 0])):
    def at(self, x, y):
        return self._replace(x=x, y=y)

    def line(self):
        return f"{self.kind} {self.x} {self.y} {self.rest}"


# Each kind often has one of a few inks, so that different marks can share bands.
def random_fill(rng, width, height):
    shade = rng.choice([rng.choice(["", 0, 5, 16]), rng.randint(0, 16)])
    return Mark("fill", width, height, f"{width} {height} {shade}")


def random_text(rng, scale, cells):
    words = rng.choice(["W" * cells, "".join(rng.choices(CHARACTERS, k=cells))])
    return Mark("text", (6 * cells - 1) * scale, 9 * scale, f"{scale} {words}")


def random_image(rng, scale, cells):
    any_rows = f"{rng.getrandbits(4 * cells):0{cells}x} {rng.getrandbits(4 * cells):0{cells}X}"
    rows = rng.choice([f"{'f' * cells} {'1' * cells}", any_rows])
    return Mark("image", 4 * cells * scale, 2 * scale, f"{scale} {rows}")


# Returns `count` marks, less those that are too large for the paper. Many touch its right or bottom edge.
def random_marks(rng, count, width, height, scales):
    marks = []
    for _ in range(count):
        scale, cells = rng.choice(scales), rng.randint(1, 4)
        fill = random_fill(rng, rng.randint(1, width), rng.randint(1, rng.choice([3, height])))
        mark = rng.choice([fill, random_text(rng, scale, cells), random_image(rng, scale, cells)])
        right, bottom = width - mark.width, height - mark.height
        if right >= 0 and bottom >= 0:
            marks.append(mark.at(rng.choice([right, rng.randint(0, right)]), rng.choice([bottom, rng.randint(0, bottom)])))
    return marks
