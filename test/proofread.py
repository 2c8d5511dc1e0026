#!/usr/bin/env python3
"""Proofreads sheets for random functions, as a careful student would.

It shares no code with the program, and knows the letters only from each sheet's printed card.
A tree is a symbol, a pair (function, argument), or a lambda (LAMBDA, variable, body).
"""
import itertools
import os
import random
import re
import subprocess

LAMBDA = "\\"
CONSTANT = "c"
fresh_numbers = itertools.count()


def parse(text):
    stack = [None]
    for token in re.findall(r"[()]|[^\s()]+", text):
        if token == "(":
            stack.append(None)
            continue
        tree = stack.pop() if token == ")" else token
        stack[-1] = tree if stack[-1] is None else (stack[-1], tree)
    [tree] = stack
    return tree


def is_pair(tree):
    return isinstance(tree, tuple) and len(tree) == 2


def is_lambda(tree):
    return isinstance(tree, tuple) and len(tree) == 3


def source(tree):
    if is_lambda(tree):
        return f"(\\{tree[1]}. {source(tree[2])})"
    return f"({source(tree[0])} {source(tree[1])})" if is_pair(tree) else tree


def symbols(tree):
    return symbols(tree[0]) + symbols(tree[1]) if is_pair(tree) else [tree]


def substitute(tree, values):
    if is_lambda(tree):
        fresh = f"#{next(fresh_numbers)}"
        return (LAMBDA, fresh, substitute(tree[2], {**values, tree[1]: fresh}))
    if is_pair(tree):
        return (substitute(tree[0], values), substitute(tree[1], values))
    return values.get(tree, tree)


def rewrites(tree, card):
    """Yields every way to use one rule once, leftmost first."""
    head, arguments = tree, []
    while is_pair(head):
        head, arguments = head[0], [head[1]] + arguments
    if head in card and len(card[head][0]) == len(arguments):
        names, right = card[head]
        yield head, substitute(right, dict(zip(names, arguments)))
    if is_pair(tree):
        yield from ((letter, (new, tree[1])) for letter, new in rewrites(tree[0], card))
        yield from ((letter, (tree[0], new)) for letter, new in rewrites(tree[1], card))


def lambdas(names, body):
    return (LAMBDA, names[0], lambdas(names[1:], body)) if names else body


class Endless(Exception):
    pass


def meaning(tree, fuel, depth=0):
    """The beta-eta normal form, with each variable named for its depth."""
    arguments = []
    while is_pair(tree) or (is_lambda(tree) and arguments):
        if next(fuel, None) is None:
            raise Endless
        if is_pair(tree):
            arguments.append(tree[1])
            tree = tree[0]
        else:
            tree = substitute(tree[2], {tree[1]: arguments.pop()})
    if is_lambda(tree):
        name = f"@{depth}"
        body = meaning(substitute(tree[2], {tree[1]: name}), fuel, depth + 1)
        if is_pair(body) and body[1] == name and repr(name) not in repr(body[0]):
            return renumbered(body[0], depth)
        return (LAMBDA, name, body)
    for argument in reversed(arguments):
        tree = (tree, meaning(argument, fuel, depth))
    return tree


def renumbered(tree, depth):
    """Renames the variables of a normal form that has lost a lambda at `depth`."""
    if isinstance(tree, tuple):
        return tuple(renumbered(part, depth) for part in tree)
    return f"@{int(tree[1:]) - 1}" if tree[0] == "@" and int(tree[1:]) > depth else tree


def random_body(rng, scope, size):
    if size <= 1:
        return rng.choice(scope * 3 + [CONSTANT])
    if rng.random() < 0.15:
        name = rng.choice("uvx")
        return (LAMBDA, name, random_body(rng, scope + [name], size - 1))
    left = rng.randrange(1, size)
    return (random_body(rng, scope, left), random_body(rng, scope, size - left))


def blocks_of(pages, section):
    """Each numbered block, as its heading and its (label, text) rows. None spans two pages."""
    for page in pages:
        if page.split("\n")[1].startswith(section):
            for block in re.split(r"\n(?=\d+\. )", page)[1:]:
                heading, *rows = [line for line in block.split("\n") if line]
                yield heading, [(row[:9].strip(), row[11:]) for row in rows]


def check_answer(heading, rows, card, function, step_limit):
    (_, string), (_, start), *steps = rows
    assert set(symbols(parse(string))) <= set(card) | {CONSTANT}
    assert start.split() == string.split() + heading.split(" = ")[0].split()[2:]
    assert 1 <= len(steps) <= step_limit

    line = parse(start)
    for number, (label, text) in enumerate(steps, 1):
        letter, line = next(rewrites(line, card))
        assert (label, parse(text)) == (f"{number} by {letter}", line)
    assert next(rewrites(line, card), None) is None

    definitions = {letter: lambdas(*rule) for letter, rule in card.items()}
    try:
        expected = meaning(function, iter(range(300)))
    except Endless:
        return
    assert meaning(substitute(parse(string), definitions), iter(range(100_000))) == expected


def check_sheet(rng, letters):
    width, height, step_limit = rng.randint(40, 160), rng.randint(30, 70), rng.randint(1, 60)
    functions = {}
    for number in range(25):
        names = list("xyzw"[: rng.randint(1, 4)])
        functions[f"f{number}"] = lambdas(names, random_body(rng, names, rng.randint(1, 6)))

    text = f"constants: {CONSTANT}\n" + "".join(f"{n} = {source(f)}\n" for n, f in functions.items())
    options = f"--letters {letters} --width {width} --height {height} --steps {step_limit}"
    print(options, text, sep="\n")  # If a check fails, this is the last case that's printed.
    run = subprocess.run(
        [os.environ["PROGRAM"], *options.split()], input=text, capture_output=True, text=True
    )

    pages = run.stdout.split("\f") if run.stdout else []
    assert run.returncode == (0 if pages else 1), run.stderr
    for page in pages:
        assert page.count("\n") <= height and max(map(len, page.split("\n"))) <= width

    card = {
        letter: (names.split(), parse(right))
        for letter, names, right in re.findall(r"^  ([A-Z]) ([xyz ]+)-> (.+?)  ", run.stdout, re.M)
    }
    assert not pages or "".join(card) == letters

    questions, answers = list(blocks_of(pages, "Exercises")), list(blocks_of(pages, "Answers"))
    names = [heading.split()[1] for heading, _ in answers]
    assert sorted(names + re.findall(r"left off (\w+):", run.stderr)) == sorted(functions)
    assert len(questions) == len(answers)
    for name, (asked, blanks), (heading, rows) in zip(names, questions, answers):
        assert asked == heading and len(blanks) == len(rows)
        assert blanks[:2] == rows[:2] and blanks[-1][1] == rows[-1][1]
        check_answer(heading, rows, card, functions[name], step_limit)
    return len(answers)


def main():
    rng = random.Random(1)
    choices = ["".join(c) for size in range(1, 9) for c in itertools.combinations("BCIKMSTW", size)]
    checked = sum(check_sheet(rng, letters) for letters in choices)
    assert checked > 1000, checked
    print(f"proofread {checked} answers")


main()
