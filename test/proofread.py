#!/usr/bin/env python3
"""Proofreads sheets for random functions, as a careful student would.

It shares no code with the program, and knows the letters only from each sheet's printed card.
A tree is a symbol, a pair (function, argument), or a lambda (LAMBDA, variable, body).
"""
import itertools
import os
import random
import re
import subprocess
from collections import namedtuple

LAMBDA = "\\"
CONSTANT = "c"
LONGEST = 500
TOO_LONG = f"it needs a line of more than {LONGEST} symbols"
fresh_numbers = itertools.count()

# What the program is run on. `functions` has a tree for each name, and `given` has some names.
Case = namedtuple("Case", "letters width height step_limit functions given")

# What it printed. `reasons` has a pair (name, reason) for each function that's left off.
Sheet = namedtuple("Sheet", "text pages card questions answers reasons")

# A row of --compare, with a function's name, a cell for each method and the kept string.
Row = namedtuple("Row", "name cells kept")


def parse(text):
    stack = [None]
    for token in re.findall(r"[()]|[^\s()]+", text):
        if token == "(":
            stack.append(None)
            continue
        tree = stack.pop() if token == ")" else token
        stack[-1] = tree if stack[-1] is None else (stack[-1], tree)
    [tree] = stack
    return tree


def parse_function(text):
    """Reads what follows the name in a heading, such as `x y = x (\\u. u y)`."""
    tokens = re.findall(r"[()\\.]|[^\s()\\.]+", text) + [")"]

    def group():
        tree = None
        while tokens[0] != ")":
            part = tokens.pop(0)
            if part == "(":
                part = group()
                tokens.pop(0)
            elif part == LAMBDA:
                name, dot = tokens.pop(0), tokens.pop(0)
                assert dot == "."
                part = (LAMBDA, name, group())
            tree = part if tree is None else (tree, part)
        return tree

    *names, _ = [tokens.pop(0) for _ in range(tokens.index("=") + 1)]
    function = lambdas(names, group())
    assert tokens == [")"]
    return function


def is_pair(tree):
    return isinstance(tree, tuple) and len(tree) == 2


def is_lambda(tree):
    return isinstance(tree, tuple) and len(tree) == 3


def source(tree):
    if is_lambda(tree):
        return f"(\\{tree[1]}. {source(tree[2])})"
    return f"({source(tree[0])} {source(tree[1])})" if is_pair(tree) else tree


def symbols(tree):
    return symbols(tree[0]) + symbols(tree[1]) if is_pair(tree) else [tree]


def substitute(tree, values):
    if is_lambda(tree):
        fresh = f"#{next(fresh_numbers)}"
        return (LAMBDA, fresh, substitute(tree[2], {**values, tree[1]: fresh}))
    if is_pair(tree):
        return (substitute(tree[0], values), substitute(tree[1], values))
    return values.get(tree, tree)


def rewrites(tree, card):
    """Yields every way to use one rule once, leftmost first."""
    head, arguments = tree, []
    while is_pair(head):
        head, arguments = head[0], [head[1]] + arguments
    if head in card and len(card[head][0]) == len(arguments):
        names, right = card[head]
        yield head, substitute(right, dict(zip(names, arguments)))
    if is_pair(tree):
        yield from ((letter, (new, tree[1])) for letter, new in rewrites(tree[0], card))
        yield from ((letter, (tree[0], new)) for letter, new in rewrites(tree[1], card))


def lambdas(names, body):
    return (LAMBDA, names[0], lambdas(names[1:], body)) if names else body


class Endless(Exception):
    pass


def meaning(tree, fuel, depth=0):
    """The beta-eta normal form, with each variable named for its depth."""
    arguments = []
    while is_pair(tree) or (is_lambda(tree) and arguments):
        if next(fuel, None) is None:
            raise Endless
        if is_pair(tree):
            arguments.append(tree[1])
            tree = tree[0]
        else:
            tree = substitute(tree[2], {tree[1]: arguments.pop()})
    if is_lambda(tree):
        name = f"@{depth}"
        body = meaning(substitute(tree[2], {tree[1]: name}), fuel, depth + 1)
        if is_pair(body) and body[1] == name and repr(name) not in repr(body[0]):
            return renumbered(body[0], depth)
        return (LAMBDA, name, body)
    for argument in reversed(arguments):
        tree = (tree, meaning(argument, fuel, depth))
    return tree


def renumbered(tree, depth):
    """Renames the variables of a normal form that has lost a lambda at `depth`."""
    if isinstance(tree, tuple):
        return tuple(renumbered(part, depth) for part in tree)
    return f"@{int(tree[1:]) - 1}" if tree[0] == "@" and int(tree[1:]) > depth else tree


def random_body(rng, scope, size):
    if size <= 1:
        return rng.choice(scope * 3 + [CONSTANT])
    if rng.random() < 0.15:
        name = rng.choice("uvx")
        return (LAMBDA, name, random_body(rng, scope + [name], size - 1))
    left = rng.randrange(1, size)
    return (random_body(rng, scope, left), random_body(rng, scope, size - left))


def plain_functions(rng):
    functions = {}
    for number in range(25):
        names = list("xyzw"[: rng.randint(1, 4)])
        functions[f"f{number}"] = lambdas(names, random_body(rng, names, rng.randint(1, 6)))
    return functions, set()


def linked_functions(rng):
    """Functions that use earlier ones, and those that are given. Some have a variable's name."""
    functions = {}
    for name in ["u", "x"] + [f"f{number}" for number in range(18)]:
        names = list("yxz"[: rng.randint(0, 3)])
        above = rng.sample(list(functions), min(2, len(functions)))
        functions[name] = lambdas(names, random_body(rng, names + above, rng.randint(1, 4)))
    return functions, {name for name in functions if rng.random() < 0.3}


def alike_functions(rng):
    """Short functions, so that many have one string. Some have a parameter's name, or a capital."""
    functions = {}
    for name in ["x", "Z", "y"] + [f"f{number}" + "_" * rng.randint(0, 20) for number in range(17)]:
        names = list("yx"[: rng.randint(0, 2)])
        above = [other for other in functions if other != "Z"][:3]
        functions[name] = lambdas(names, random_body(rng, names + above, rng.randint(1, 2)))
    return functions, {name for name in functions if rng.random() < 0.3}


def functions_named(tree, bound=()):
    """In order of first use."""
    if is_lambda(tree):
        return functions_named(tree[2], (*bound, tree[1]))
    if is_pair(tree):
        return list(dict.fromkeys(name for part in tree for name in functions_named(part, bound)))
    return [] if tree in bound or tree == CONSTANT else [tree]


def where_rows(function, strings):
    return [("where", f"{name} = {strings[name]}") for name in functions_named(function)]


def pasted(function, strings):
    """The function with each string typed in place of its name."""
    return substitute(function, {name: parse(strings[name]) for name in functions_named(function)})


def last_row(line, parameters, above):
    """The last line, and the name of each function above that has it as its string."""
    names = [name for name, string in above.items() if string == shown(line)]
    names = [name for name in names if not name[0].isupper() and name not in parameters]
    return " = ".join([shown(line), *names])


def blocks_of(pages, section):
    """Each numbered block, as its heading and its (label, text) rows. None spans two pages."""
    for page in pages:
        if page.split("\n")[1].startswith(section):
            for block in re.split(r"\n(?=\d+\. )", page)[1:]:
                heading, *rows = [line for line in block.split("\n") if line]
                yield heading, [(row[:9].strip(), row[11:]) for row in rows]


def check_answer(heading, rows, card, function, above, step_limit):
    strings = dict(text.split(" = ") for label, text in rows if label == "where")
    (_, string), (_, start), *steps = rows[len(strings) :]
    assert set(symbols(parse(string))) <= set(card) | {CONSTANT}
    parameters = heading.split(" = ")[0].split()[2:]
    assert start.split() == string.split() + parameters
    assert parse_function(heading.split(" ", 2)[2]) == function
    assert 1 <= len(steps) <= step_limit

    line = parse(start)
    for number, (label, text) in enumerate(steps, 1):
        letter, line = next(rewrites(line, card))
        expected = last_row(line, parameters, above) if number == len(steps) else shown(line)
        assert (label, text) == (f"{number} by {letter}", expected)
    assert next(rewrites(line, card), None) is None

    definitions = {letter: lambdas(*rule) for letter, rule in card.items()}
    try:
        expected = meaning(substitute(pasted(function, strings), definitions), iter(range(300)))
    except Endless:
        return
    assert meaning(substitute(parse(string), definitions), iter(range(100_000))) == expected


def shown(tree, place="whole"):
    if is_lambda(tree):
        text = f"\\{tree[1]}. {shown(tree[2])}"
        return text if place == "whole" else f"({text})"
    if is_pair(tree):
        text = f"{shown(tree[0], 'left')} {shown(tree[1], 'right')}"
        return f"({text})" if place == "right" else text
    return tree


def measure(name, function, wheres, string, above, card, step_limit):
    """Works the exercise out. Returns the reason that there is none, or else its size: the columns
    of its heading after the number, those of its other rows, and its lines."""
    line, names = parse(string), []
    while is_lambda(function) and function[1] not in names:
        _, variable, function = function
        line, names = (line, variable), names + [variable]

    lines = [line]
    while step := next(rewrites(lines[-1], card), None):
        if len(lines) > step_limit:
            return f"it doesn't finish within {step_limit} step{'s' * (step_limit > 1)}"
        if len(symbols(lines[-1])) > LONGEST:
            return TOO_LONG
        lines.append(step[1])
    if len(lines) == 1:
        return "there's nothing to rewrite"

    heading = " ".join([".", name, *names, "=", shown(function)])
    columns = max(11 + len(shown(line)) for line in lines)
    columns = max(columns, 11 + len(last_row(lines[-1], names, above)))
    columns = max([columns, *(11 + len(text) for _, text in wheres)])
    rows = len(lines) + len(wheres) + 5  # The header, a blank line, the heading and the string.
    return len(heading), columns, rows


def is_last_on_sheet(sizes, width, height):
    """Numbers the exercises of these sizes afresh, for this page."""
    number = 1
    for heading, columns, rows in sizes:
        fits = max(len(str(number)) + heading, columns) <= width and rows <= height
        number += fits
    return fits


def page_needed(sizes, page):
    """The reason to leave off the last of these exercises, or None if it belongs on the sheet."""
    _, columns, rows = sizes[-1]
    for height in range(max(rows, page[1]), LONGEST + 1):
        for width in range(max(columns, page[0]), LONGEST + 1):
            if is_last_on_sheet(sizes, width, height):
                needs = [f"{width} columns wide"] * (width > page[0])
                needs += [f"{height} lines high"] * (height > page[1])
                return f"it needs a page that's {' and '.join(needs)}" if needs else None
    return "it's too large for any page"


def textbook_string(tree, skips, trims):
    """The string that `basic`, `skip` or `trim` should give, if S, K and I are allowed."""

    def remove(name, body):
        if body == name:
            return "I"
        if not is_pair(body) or (skips and name not in symbols(body)):
            return ("K", body)
        if trims and body[1] == name and name not in symbols(body[0]):
            return body[0]
        return (("S", remove(name, body[0])), remove(name, body[1]))

    if is_lambda(tree):
        return remove(tree[1], textbook_string(tree[2], skips, trims))
    return tuple(textbook_string(part, skips, trims) for part in tree) if is_pair(tree) else tree


def check_methods(function, cells, kept, letters):
    """Checks a row of --compare, and above all that no method gives up without cause."""
    lengths = [int(cell) for cell in cells if cell.isdigit()]
    assert len(symbols(parse(kept))) == min(lengths) if lengths else kept == "-"
    if any(set(basis) <= set(letters) for basis in ["SK", "BCKW", "BKMT"]):
        assert "-" not in cells
    if set("SKI") <= set(letters):
        for cell, moves in zip(cells, [(False, False), (True, False), (True, True)]):
            length = len(symbols(textbook_string(function, *moves)))
            assert cell == (str(length) if length <= LONGEST else f">{LONGEST}")


def run_program(options, text):
    command = [os.environ["PROGRAM"], *options.split()]
    return subprocess.run(command, input=text, capture_output=True, text=True)


def read_card(sheet):
    return {
        letter: (names.split(), parse(right))
        for letter, names, right in re.findall(r"^  ([A-Z]) ([xyz ]+)-> (.+?)  ", sheet, re.M)
    }


def draw_case(rng, letters, random_functions):
    width, height, step_limit = rng.randint(40, 160), rng.randint(30, 70), rng.randint(1, 60)
    return Case(letters, width, height, step_limit, *random_functions(rng))


def run_case(case):
    """Returns the sheet, and the table that --compare prints."""
    text = f"constants: {CONSTANT}\n"
    for name, function in case.functions.items():
        text += f"{'given: ' * (name in case.given)}{name} = {source(function)}\n"
    options = f"--letters {case.letters} --width {case.width} --height {case.height}"
    options += f" --steps {case.step_limit}"
    print(options, text, sep="\n")  # If a check fails, this is the last case that's printed.
    sheet = read_sheet(run_program(options, text))
    return sheet, read_table(run_program(f"{options} --compare", text))


def read_sheet(run):
    pages = run.stdout.split("\f") if run.stdout else []
    assert run.returncode == (0 if pages else 1), run.stderr
    return Sheet(
        text=run.stdout,
        pages=pages,
        card=read_card(run.stdout),
        questions=list(blocks_of(pages, "Exercises")),
        answers=list(blocks_of(pages, "Answers")),
        reasons=re.findall(r"left off (\w+): (.*)", run.stderr),
    )


def read_table(run):
    rows = [line.split(None, 8) for line in run.stdout.splitlines()[1:]]
    return [Row(name, cells, kept) for name, *cells, kept in rows]


def name_in(heading):
    return heading.split()[1]


def strings_above(name, table):
    """The kept string of each function on an earlier line."""
    return {row.name: row.kept for row in itertools.takewhile(lambda row: row.name != name, table)}


def first_with_no_string(function, strings):
    return next((used for used in functions_named(function) if strings[used] == "-"), None)


def check_pages(case, sheet):
    """Checks each page's size, the card's letters, and the note on the backslash."""
    for page in sheet.pages:
        assert page.count("\n") <= case.height and max(map(len, page.split("\n"))) <= case.width
    assert not sheet.pages or "".join(sheet.card) == case.letters
    shows_lambda = any(LAMBDA in heading for heading, _ in sheet.questions)
    assert sheet.text.count("A function such as \\y. y y") == shows_lambda


def check_table(case, table):
    assert [row.name for row in table] == list(case.functions)
    for name, cells, kept in table:
        function, above = case.functions[name], strings_above(name, table)
        if first_with_no_string(function, above):
            assert set(cells) == {"-"} and kept == "-"
        else:
            check_methods(pasted(function, above), cells, kept, case.letters)


def check_questions(case, sheet):
    """Each is its answer, with blanks for the letters and for each step but the last."""
    assert len(sheet.questions) == len(sheet.answers)
    for (asked, blanks), (heading, rows) in zip(sheet.questions, sheet.answers):
        assert asked == heading and len(blanks) == len(rows)
        top = len(functions_named(case.functions[name_in(heading)])) + 2
        assert blanks[:top] == rows[:top] and blanks[-1][1] == rows[-1][1].split(" = ")[0]
        assert [label for label, _ in blanks[top:]] == [label[:-1] + "_" for label, _ in rows[top:]]
        assert all(text == "_" * (case.width - 11) for _, text in blanks[top:-1])


def check_answers(case, sheet, table):
    """They're numbered in the file's order, open with the table's strings, and follow the card."""
    names = [name_in(heading) for heading, _ in sheet.answers]
    set_rows = [row for row in table if row.name in names]
    assert [row.name for row in set_rows] == names
    for number, ((name, _, kept), (heading, rows)) in enumerate(zip(set_rows, sheet.answers), 1):
        function, above = case.functions[name], strings_above(name, table)
        opening = where_rows(function, above) + [("string", kept)]
        assert heading.startswith(f"{number}. {name} ") and rows[: len(opening)] == opening
        check_answer(heading, rows, sheet.card, function, above, case.step_limit)


def check_reasons(case, sheet, table, full_card):
    """Just the right functions are left off, and for the right reasons."""
    names = [name_in(heading) for heading, _ in sheet.answers]
    left_off = [name for name, _ in sheet.reasons]
    assert sorted(names + left_off + list(case.given)) == sorted(case.functions)

    reasons, sizes = dict(sheet.reasons), []
    for name, cells, kept in table:
        if name in case.given:
            continue
        function, above = case.functions[name], strings_above(name, table)
        if missing := first_with_no_string(function, above):
            told = f"it uses {missing}, which has no string"
            assert reasons[name].split(" (allowing ")[0] == told
            continue
        if kept == "-":
            assert reasons[name].startswith("no method can" if "-" in cells else TOO_LONG)
            continue
        wheres = where_rows(function, above)
        size = measure(name, function, wheres, kept, above, full_card, case.step_limit)
        if isinstance(size, str):
            reason = size
        else:
            sizes.append(size)
            reason = page_needed(sizes, (case.width, case.height))
        assert reasons.get(name) == reason, (name, reason)


def proofread(case, full_card):
    """Returns the last row of each answer."""
    sheet, table = run_case(case)
    check_pages(case, sheet)
    check_table(case, table)
    check_questions(case, sheet)
    check_answers(case, sheet, table)
    check_reasons(case, sheet, table, full_card)
    return [rows[-1][1] for _, rows in sheet.answers]


def main():
    rng = random.Random(1)
    choices = ["".join(c) for size in range(1, 9) for c in itertools.combinations("BCIKMSTW", size)]
    full_card = read_card(run_program("--letters BCIKMSTW", "same x = x").stdout)
    for functions in [plain_functions, linked_functions, alike_functions]:
        cases = [draw_case(rng, letters, functions) for letters in choices]
        ends = [row for case in cases for row in proofread(case, full_card)]
        named = sum(" = " in row for row in ends)
        assert len(ends) > 1000, len(ends)
        assert named > 100 or functions != alike_functions, named
        print(f"proofread {len(ends)} answers, of which {named} end with names")


main()
