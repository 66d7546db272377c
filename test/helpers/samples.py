"""Long texts and long rules."""
import random

rng = random.Random(1)


def english(size):
    return ("I'd like a refund, since the invoice for my last order was wrong. " * size)[:size]


def letters(first, last, size):
    return "".join(chr(rng.randint(ord(first), ord(last))) for _ in range(size))


def longest_rules(make_part):
    """Returns 198 conditions, each with as many parts as fit."""
    def condition():
        text = make_part()
        while len(longer := f"{text} or {make_part()}") <= 1000:
            text = longer
        return text

    return [condition() for _ in range(198)]


def kinds_of_rules():
    """Each has a name, conditions, and a subject and a body that meet none of them."""
    prose, pairs = english(100_000), "ab" * 50_000
    for name, make_part, body in [
        ("phrases", lambda: f'body contains "the invoice {letters("0", "9", 4)}"', prose),
        ("common words", lambda: f'not body contains "{rng.choice(prose[:60].split())}"', prose),
        ("near misses", lambda: f'body contains "ababab{letters("c", "z", 3)}"', pairs),
        ("subjects", lambda: f'subject contains "ababab{letters("c", "z", 3)}"', pairs),
        ("beginnings", lambda: f'body starts_with "{letters("0", "9", 4)}"', prose),
        ("empty texts", lambda: 'not body contains ""', prose),
        ("exact texts", lambda: f'body = "{letters("a", "z", 4)}" or priority = 1', prose),
        ("Russian", lambda: f'body contains "{letters("А", "я", 5)}ё"', letters("А", "я", 50_000)),
        ("Chinese", lambda: f'body contains "{letters("一", "龥", 2)}。"', letters("一", "龥", 33_333)),
    ]:
        yield name, longest_rules(make_part), body[:1000], body
