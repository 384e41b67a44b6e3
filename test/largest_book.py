#!/usr/bin/env python3
"""Sets the largest book through the built server, and takes it over again with pictures.

Each of the two editions is then reprinted, and checked as a printer would. A third has only its typos fixed.
"""
import random

from service import Client, start

MAX_WORDS, MAX_OPEN, PAGES_BEFORE = 250_000, 500, 7

rng = random.Random(1)
letters = [chr(code) for code in range(0x1200, 0x1248)]
layout = {
    "line_width": 30_000,
    "lines_per_page": 36,
    "space": {"tightest": 200, "normal": 330, "loosest": 700},
    "widths": {letter: rng.randrange(500, 1000) for letter in letters},
}


def words(count):
    return ["".join(rng.choices(letters, k=rng.randint(2, 7))) for _ in range(count)]


def largest_book():
    paragraphs, left = [], MAX_WORDS
    while left:
        count = min(left, rng.randint(10, 120))
        kind = "exercise" if rng.random() < 0.3 else "prose"
        paragraphs.append({"text": " ".join(words(count)), "kind": kind})
        left -= count
    plating = {"pages_per_plate": 8, "imposition": "folded"}
    return {"title": "ሒሳብ", "layout": layout, "plating": plating, "paragraphs": paragraphs}


def with_pictures(printed):
    """Puts a picture below the lines of every fourth page, and a whole page of them after every ninth."""
    pictured = []
    for page in printed:
        pictured.append({**page, "max_lines": len(page["lines"])} if page["number"] % 4 == 0 else page)
        if page["number"] % 9 == 0:
            pictured.append({"max_lines": 0, "lines": []})
    return [{**page, "number": index + 1} for index, page in enumerate(pictured)]


def correction(number, text):
    spellings = text.split()
    at = rng.randrange(len(spellings) - 2)
    replacement = words(rng.choice([1, 3, 4, 10, 40, 250]))
    return {"paragraph": number, "find": " ".join(spellings[at : at + 3]), "replace": " ".join(replacement)}


def exercises(page):
    return {line["paragraph"] for line in page["lines"] if line["kind"] == "exercise"}


def plate_of(position):
    sheet, place = divmod(position - 1, 16)
    return 2 * sheet + (1 if place + 1 in (1, 4, 5, 8, 9, 12, 13, 16) else 2)


def check(texts, pages_before, old, new, report):
    assert [exercises(page) for page in old] == [exercises(page) for page in new]
    assert [page["max_lines"] for page in old] == [page["max_lines"] for page in new]

    for page in old + new:
        assert len(page["lines"]) <= page["max_lines"] <= layout["lines_per_page"]
        for line in page["lines"]:
            width = sum(line["space"] if c == " " else layout["widths"][c] for c in line["text"])
            assert width == line["width"] <= layout["line_width"]

    changed = [index + 1 for index in range(len(old)) if old[index] != new[index]]
    assert report["changed_pages"] == changed
    plates = sorted({plate_of(pages_before + number) for number in changed})
    assert [plate["number"] for plate in report["plates"]] == plates

    assert len(report["fitted"]) + len(report["waiting"]) == MAX_OPEN
    assert len(report["fitted"]) > MAX_OPEN / 2 and report["waiting"]
    for fitted in report["fitted"]:
        index = fitted["paragraph"] - 1
        texts[index] = texts[index].replace(fitted["find"], fitted["replace"])
    assert " ".join(line["text"] for page in new for line in page["lines"]) == " ".join(texts)


def add(chair, book, one_word_more):
    assert chair.call(400, "/editions", {**book, **one_word_more})["error"] == "too_long"
    return chair.add_edition(book)


def reprint(chair, edition, texts):
    drafts = [correction(n, texts[n - 1]) for n in rng.sample(range(1, len(texts)), MAX_OPEN + 1)]
    for draft in drafts[:-1]:
        chair.call(201, edition + "/corrections", draft)
    assert chair.call(409, edition + "/corrections", drafts[-1])["error"] == "too_many"
    chair.release(edition)


def fix_typos(chair, edition):
    """Drops a letter from a word on each of many pages, and checks that no other line has changed."""
    expected, fixed = chair.pages(edition, 1), []
    for page in rng.sample([page for page in expected if page["lines"]], MAX_OPEN):
        line = max(page["lines"], key=lambda line: len(line["text"]))
        draft = {"paragraph": line["paragraph"], "find": line["text"], "replace": line["text"][1:]}
        chair.call(201, edition + "/corrections", draft)
        line["text"] = draft["replace"]
        fixed.append(line)
    chair.release(edition)

    for page, new_page in zip(expected, chair.pages(edition, 2), strict=True):
        for line, new in zip(page["lines"], new_page["lines"], strict=True):
            assert new == line or (line in fixed and new["text"] == line["text"])


def main():
    server = start()
    try:
        chair, book = Client(), largest_book()
        texts = [paragraph["text"] for paragraph in book["paragraphs"]]
        one_more = {"text": letters[0]}
        set_here = add(chair, book, {"paragraphs": book["paragraphs"] + [one_more]})
        reprint(chair, set_here, texts)

        sent = with_pictures(chair.pages(set_here, 1))
        plating = {**book["plating"], "pages_before": PAGES_BEFORE}
        printed = {"title": book["title"], "layout": layout, "plating": plating, "pages": sent}
        last_page = {"lines": [{**one_more, "paragraph": len(texts) + 1}]}
        taken_over = add(chair, printed, {"pages": sent + [last_page]})
        reprint(chair, taken_over, texts)
        fix_typos(chair, chair.add_edition(printed))

        server.kill()
        server.wait()
        server = start()
        assert chair.pages(taken_over, 1) == sent
        for edition, pages_before in (set_here, 0), (taken_over, PAGES_BEFORE):
            old, new = chair.pages(edition, 1), chair.pages(edition, 2)
            check(list(texts), pages_before, old, new, chair.call(200, edition + "/printings/2"))
    finally:
        server.terminate()
    assert server.wait(30) == 0


if __name__ == "__main__":
    main()
