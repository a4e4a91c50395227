"""Writes a made-up shelf of novels: python3 make_shelf.py FOLDER

It knows each chapter's counts from how it wrote the chapter, and never reads the text back.
"""
import random
import sys
import textwrap
from pathlib import Path
from typing import NamedTuple

WORDS = """the a and of to in she he was had her his that with for at not but rain house letter door
    night river garden window silence morning remembered whispered waited lantern harbor orchard
    don’t couldn't mother-in-law café naïve voilà fiancée crème Zoë Åsa Ελένη 1914 3.50""".split()
OPENERS = "The She He It Nobody Later Émile Åsa In Then".split()
TAGS = ["she asked", "he said", "whispered Zoë"]
GAPS = [" "] * 40 + [", "] * 4 + ["; ", "—", " – ", "--", "\u00a0"]


def sentence(rng):
    """Returns a sentence and its number of words."""
    words = rng.choices(WORDS, k=rng.randint(2, 24))
    text = rng.choice(OPENERS) + "".join(rng.choice(GAPS) + word for word in words)
    if rng.random() < 0.05:
        return f"{text}{rng.choice(['…', '..', '...'])}or not.", len(words) + 3
    if rng.random() < 0.15:
        return f"“{text}?” {rng.choice(TAGS)}.", len(words) + 3
    if rng.random() < 0.15:
        return f"“{text}{rng.choice('.!?…')}”", len(words) + 1
    return text + ".", len(words) + 1


def paragraph(rng):
    """Returns a paragraph, and its numbers of words and sentences."""
    sentences = [sentence(rng) for _ in range(rng.randint(1, 7))]
    text = " ".join(text for text, _ in sentences)
    if rng.random() < 0.5:
        text = textwrap.fill(text, 72, break_on_hyphens=False, break_long_words=False)
    return text, sum(words for _, words in sentences), len(sentences)


class Chapter(NamedTuple):
    title: str
    counts: tuple  # Its words, sentences and paragraphs.
    after_stars: tuple | None  # The same for what follows its `* * *`, if it has one.


def novel(rng, stock):
    """Returns a novel and its chapters."""
    parts, chapters = [], []
    for number in range(1, rng.randint(20, 45)):
        title = f"Chapter {number}: The {rng.choice(WORDS[18:34]).title()}"
        paragraphs = rng.choices(stock, k=int(rng.lognormvariate(4.3, 0.35)))
        texts, words, sentences = zip(*paragraphs)
        middle = len(texts) // 2
        scene_break = rng.choice(["* * *", "#", "# # #"])
        parts += [f"# {title}", *texts[:middle], scene_break, *texts[middle:]]
        second_half = sum(words[middle:]), sum(sentences[middle:]), len(texts[middle:])
        counts = sum(words), sum(sentences), len(texts)
        chapters.append(Chapter(title, counts, second_half if scene_break == "* * *" else None))

    text = "\n\n".join(parts) + "\n"
    return text.replace("\n", "\r\n") if rng.random() < 0.25 else text, chapters


def make_shelf(folder, total_bytes=200_000_000):
    """Returns each novel's path and chapters."""
    rng = random.Random(1)
    stock = [paragraph(rng) for _ in range(5000)]
    folder.mkdir(parents=True, exist_ok=True)
    shelf, written = {}, 0
    while written < total_bytes:
        text, chapters = novel(rng, stock)
        path = folder / f"novel-{len(shelf) + 1:03}.md"
        written += path.write_bytes(text.encode())
        shelf[path] = chapters
    return shelf


if __name__ == "__main__":
    print(len(make_shelf(Path(sys.argv[1]))), "novels")
