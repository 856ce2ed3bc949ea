"""Writes the layouts and the presets of the loads that patchmig is tuned on, in the current folder.

    python3 make_load.py KESTREL_LAYOUT DISTINCT

Condor has 400 parameters and 16 routes, and Finch is an older model, with 290 and 8. There are
DISTINCT presets in condor.presets and in kestrel.presets, for test/make_bank.py to make banks of.
"""
import random
import sys

NUMBERS = [  # a width and a range, in the new model and in the old
    (7, "0..127", 7, "0..100"),
    (7, "0..100", 7, "0..100"),
    (7, "-64..63 bias 64", 7, "-50..50 bias 64"),
    (8, "-100..100", 7, "-63..63"),
    (6, "-24..24", 5, "-12..12"),
    (4, "0..15", 4, "0..15"),
    (5, "0..31", 4, "0..15"),
    (7, "0..99", 7, "0..99"),
    (10, "0..1000", 10, "0..800"),
    (14, "0..16000", 13, "0..8000"),
]
KNOBS = "level pitch fine width cutoff resonance attack decay sustain release rate depth pan".split()
OPTIONS = "off sine triangle saw square pulse noise formant sync wavetable".split()
SOURCES = "off lfo1 lfo2 env1 env2 wheel velocity keytrack pressure breath ribbon random".split()


class Model:
    def __init__(self, name, id, name_length):
        self.head = f"model {name} id {id}"
        self.lines = [f"name at 0 length {name_length}"]
        self.bit = 8 * name_length

    def add(self, kind, name, width, rest):
        if self.bit % 8 + width > (8 if width <= 6 else 16) or (width > 6 and rng.random() < 0.2):
            self.bit += -self.bit % 8
        self.lines.append(f"{kind} {name} {self.bit // 8}.{self.bit % 8}:{width} {rest}")
        self.bit += width

    def choice(self, name, options, rest):
        self.add("choice", name, (len(options) - 1).bit_length(), f"[{' '.join(options)}] {rest}")

    def text(self):
        return "\n".join([f"{self.head} size {(self.bit + 7) // 8}"] + self.lines) + "\n"


def invent_models():
    new, old = Model("Condor", 11, 24), Model("Finch", 10, 16)
    numbers, old_numbers = [], set()
    for section in range(32):
        part = f"{['osc', 'filter', 'env', 'lfo', 'fx'][section % 5]}{section // 5 + 1}"
        in_old = section % 8 != 7
        options = OPTIONS[: rng.randint(5, 10)]
        default = "neutral off" if section % 2 else "default sine"
        new.choice(f"{part}.type", options, default)
        if in_old:
            old.choice(f"{part}.type", options[:-2], default)
            old.lines.append(f"substitute {part}.type {options[-1]} -> triangle")
        for i, knob in enumerate(rng.sample(KNOBS, 10)):
            name = f"{part}.{knob}"
            needs = [option for option in options[1:] if rng.random() < 0.8] or ["sine"]
            old_needs = [option for option in needs if option in options[:-2]] or ["triangle"]
            when, old_when = (
                f" when {part}.type is [{' '.join(some)}]" if i > 0 else ""
                for some in (needs, old_needs)
            )
            keeps = in_old and (i < 9 or section % 2 == 0) and (i < 8 or section % 4 != 1)
            keeps = keeps and not (i == 7 and section % 4 == 0 and section < 28)
            keeps = keeps and not (i == 9 and section % 4 == 2 and section < 28)
            if i in (3, 6):
                modes = [f"mode{k}" for k in range(rng.randint(3, 8))]
                new.choice(name, modes, "default mode0" + when)
                if keeps:
                    old.choice(name, modes[:-1], "default mode0" + old_when)
                continue
            width, values, old_width, old_values = rng.choice(NUMBERS)
            default = "neutral 0" if rng.random() < 0.6 else "default 5"
            new.add("number", name, width, f"{values} {default}{when}")
            numbers.append(name)
            if keeps:
                old.add("number", name, old_width, f"{old_values} {default}{old_when}")
                old_numbers.add(name)
    movable = rng.sample(numbers, 63)
    old_movable = [name for name in movable if name in old_numbers][:31]
    for model, count, sources, destinations, depth in [
        (new, 16, SOURCES, movable, (8, "-100..100")),
        (old, 8, SOURCES[:8], old_movable, (7, "-63..63 bias 64")),
    ]:
        for slot in range(1, count + 1):
            model.choice(f"mod{slot}.source", sources, "neutral off")
            model.choice(f"mod{slot}.destination", ["off"] + destinations, "neutral off")
            model.add("number", f"mod{slot}.depth", depth[0], f"{depth[1]} neutral 0")
            model.lines.append(f"route mod{slot}")
    return new.text(), old.text()


def write_presets(path, layout, count, share):
    """Each value is off its default with the chance `share`, and a route's three are together."""
    groups = {}
    for line in layout.splitlines():
        words = line.split("#")[0].replace("[", "[ ").replace("]", " ]").split()
        if words[:1] == ["choice"]:
            values = words[words.index("[") + 1 : words.index("]")]
            values = [value.split("=")[0] for value in values]
        elif words[:1] == ["number"]:
            low, high = next(word for word in words if ".." in word).split("..")
            values = range(int(low), int(high) + 1)
        else:
            continue
        group = words[1].split(".")[0] if words[1].startswith("mod") else words[1]
        groups.setdefault(group, []).append((words[1], values))
    with open(path, "w") as out:
        for _ in range(count):
            name = f"{rng.choice(KNOBS)} {rng.choice(OPTIONS)} {rng.randrange(100)}".title()
            moved = [one for group in groups.values() if rng.random() < share for one in group]
            settings = " ".join(f"{knob}={rng.choice(values)}" for knob, values in moved)
            out.write(f"{name[: rng.randint(6, 16 if len(groups) < 99 else 20)]}: {settings}\n")


rng = random.Random(1)
condor, finch = invent_models()
open("condor.layout", "w").write(condor)
open("finch.layout", "w").write(finch)
write_presets("condor.presets", condor, int(sys.argv[2]), 0.22)
write_presets("kestrel.presets", open(sys.argv[1]).read(), int(sys.argv[2]), 0.4)
