"""Draws a script that bash and dash can both run, whose commands are all ./step.

Each passes its own line number as an expansion, which the tool sees only as a wildcard.
"""
import random
from dataclasses import dataclass, replace

COIN = "[ $(((r = r * 75 % 65537) % 2)) = 0 ]"

# An opening line, then the line after each block of commands.
BRANCHES = [
    [f"if {COIN}; then", "else", "fi"],
    ["case a in a)", ";; b)", "esac"],
    ["{", "} > /dev/null && {", "}"],
]
LOOPS = [["for x in 1 2; do", "done"]]
SUBSHELLS = [
    ["(", ")"],
    ["{", "} | {", "}"],
    ["{", "} &", "wait"],
    ["x=$(", ")"],
    ["echo 1 | while read -r x; do", "done"],
]
DOCUMENT = [": <<END\n$(", ")\nEND"]

WRAPPERS = ["timeout 600", "env", "env -u HOME A=1", "nice -n 1", "nice -1", "nohup", "command"]
WRAPPERS += ["command -p", "stdbuf -o L", "A=1", "!", "env timeout 600", "timeout 600 env"]
WRAPPERS += ['env "$setting"', "nice env --", "$launcher", "taskset 0xffffffffffffffff"]

# The tool can't see these commands, so they run ./step by a name that fits no other line.
HIDDEN = ["eval './other e {line}'", "line={line}; . ${{unset-./library}}"]

# The sourced file has a helper for each way to run a function. Each is given its line first.
HELPERS = {
    "twice": '"$@"; "$@"',
    "never": ":",
    "apart": '("$@")',
    "piped": '"$@" | cat',
    "spawn": '"$@" &',
    "evaluate": 'eval "$*"',
}

# Each has a CALL somewhere in the text that it evaluates.
EVALUATED = ["eval 'CALL'", "eval ':; CALL; :' > /dev/null", "eval 'x=$(CALL)'", "eval 'CALL &'"]
EVALUATED += ["eval 'CALL | cat'", "eval 'for x in 1 2; do (CALL); done'", r"eval eval \''CALL'\'"]
FUNCTIONS = "fgh"
SIGNALS = ["USR1", "ALRM"]


@dataclass
class Within:
    depth: int = 0
    loops: int = 0
    callable: str = FUNCTIONS  # a function only calls those before it, so none recurses
    is_function: bool = False


class Writer:
    def __init__(self, seed, is_all_read):
        self.rng = random.Random(seed)
        self.hidden = HIDDEN[:1] if is_all_read else HIDDEN
        helpers = "./read_helpers" if is_all_read else "${unset-./helpers}"
        self.lines = ["echo ready; read -r _", f". {helpers}"]
        self.breaks = []  # indexes of lines that begin a statement
        self.lines.append(f"r={self.rng.randint(1, 65536)} setting=A=1 launcher=nice")

    def step(self):
        wrapper = self.rng.choice(WRAPPERS) + " " if self.rng.random() < 0.3 else ""

        # A command that's written out would be likelier than one behind a variable.
        letter = self.rng.choice("abc") if "$launcher" not in wrapper else "d"
        return f'{wrapper}./step {letter} "$(({len(self.lines) + 1}))"'

    def add_shape(self, shape, within):
        self.lines += shape[0].split("\n")
        for closer in shape[1:]:
            self.add_block(replace(within, depth=within.depth + 1))
            self.lines += closer.split("\n")

    def add_function(self, name, depth):
        before = FUNCTIONS[: FUNCTIONS.index(name)]
        self.add_shape([f"{name}() {{", "}"], Within(depth, callable=before, is_function=True))

    def add_call(self, within):
        ways = ["NAME", "NAME", "try NAME", "try try NAME"]
        if not within.is_function:
            ways += ['call=NAME; "$call"', "call=NAME; try $call", "$unset NAME"]
        helpers = self.rng.sample([*HELPERS], 3)
        ways += [f"{helper} {len(self.lines) + 1} NAME" for helper in helpers]
        call = self.rng.choice(ways).replace("NAME", self.rng.choice(within.callable))
        self.lines.append(self.rng.choice(EVALUATED + ["CALL"] * 14).replace("CALL", call))

    def add_jump(self, within):
        # A level too many is allowed, and means the outermost loop.
        levels = range(1, within.loops + 2) if within.loops else []
        jumps = [f"{word} {level}" for word in ["break", "continue"] for level in levels]
        jumps += ["return"] * within.is_function
        condition = self.rng.choice([f"{COIN} || ", f"{COIN} || ", ""])
        self.lines.append(condition + self.rng.choice(jumps or ["exit 0"]))

    def add_command(self, within):
        rng, is_shallow = self.rng, within.depth < 3
        kind = rng.randrange(20)
        if kind < 2 and is_shallow:
            self.add_shape(rng.choice(BRANCHES), within)
        elif kind < 5 and is_shallow:
            self.add_shape(rng.choice(LOOPS), replace(within, loops=within.loops + 1))
        elif kind < 8 and is_shallow:
            shape = rng.choice(SUBSHELLS + [DOCUMENT] * (within.depth == 0))
            self.add_shape(shape, replace(within, loops=0))
        elif kind in (8, 9) and within.callable:
            self.add_call(within)
        elif kind == 10 and within.callable:
            self.add_function(rng.choice(within.callable), max(within.depth, 2))
        elif kind in (11, 12) and within.depth > 1:
            self.add_jump(within)
        elif kind == 13 and not within.is_function:
            self.lines.append(f"kill -{rng.choice(SIGNALS)} $$")
        elif kind == 14:
            self.lines.append(rng.choice(self.hidden).format(line=len(self.lines) + 1))
        elif kind == 15 and within.depth == 0:
            self.lines.append("walk 1")
        else:
            self.lines.append(self.step() + rng.choice(["", "", "", " &", " 2> /dev/null"]))

    def add_block(self, within):
        for _ in range(self.rng.randint(1, 2 if within.depth else 4)):
            if not within.depth:
                self.breaks.append(len(self.lines))
            self.add_command(within)

    def add_traps(self):
        for signal in self.rng.sample(SIGNALS + ["EXIT"], 3):
            action = self.rng.choice([self.step(), self.step(), "tidy", ":", ":"])
            self.lines.append(f"trap '{action}' {signal}")

    def add_helpers(self):
        # A bare "$@" would fit any program, and so be a likelier guess than a hidden line.
        self.lines += ['try() { "$@" again; }', "walk() {"]
        self.lines.append(self.step())
        self.lines.append('[ "$1" = 0 ] || for x in 1 2; do walk 0; done')
        self.lines.append(self.step())
        self.lines.append("}")

    def add_tidy(self):
        self.lines.append("tidy() {")
        for _ in range(2):
            self.lines.append(self.step())
        self.lines.append("}")


def needed_files(step):
    """The text of each file that the scripts need, given the commands of ./step."""
    helpers = read_helpers = ""
    for name, body in HELPERS.items():
        helpers += f'{name}() {{\n./other e "$1"; shift; {body}\n}}\n'

        # As with ./other, what an `eval` runs mustn't look just like one of these commands.
        body = body.replace('"$@"', '"$@" again').replace("cat", "cat -u")
        read_helpers += f"{name}() {{\nshift; {body}\n}}\n"

    programs = dict.fromkeys(["step", "other"], f"#!/bin/sh\n{step}\n")
    library = './other e "$line"\n'
    return {**programs, "library": library, "helpers": helpers, "read_helpers": read_helpers}


def draw_script(seed):
    return write_script(Writer(seed, is_all_read=False))


def draw_files(seed, name):
    """Moves runs of statements into files that can be read, where each line keeps its number.

    Returns each file's lines, and the file that has each line.
    """
    writer = Writer(seed, is_all_read=True)
    lines = write_script(writer)
    files, homes = {name: lines}, [name] * len(lines)
    for first, end in zip(writer.breaks, writer.breaks[1:]):
        if writer.rng.random() < 0.6:
            part = f"{name}.{first}"
            files[part] = [""] * first + lines[first:end]
            lines[first:end] = [f". ./{part}"] + [""] * (end - first - 1)
            homes[first:end] = [part] * (end - first)
    return files, homes


def write_script(writer):
    for name in FUNCTIONS:
        writer.breaks.append(len(writer.lines))
        writer.add_function(name, 2 if name == "f" else 1)
    writer.add_helpers()
    writer.add_tidy()
    writer.add_traps()
    for _ in range(2):
        writer.add_block(Within())
        writer.lines.append("#" * writer.rng.choice([1, 8000, 9000]))  # around a shell's buffer
        if writer.rng.random() < 0.3:
            writer.add_tidy()

    # Where a script has a `wait` of its own, one that's hidden is taken for that.
    wait = writer.rng.choice(["wait", "wait", "eval wait"])
    writer.lines.append("wait")
    writer.lines += [writer.step(), "exit 0"]
    return [wait if line == "wait" else line for line in writer.lines]
