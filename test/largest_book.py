#!/usr/bin/env python3
"""Reprints the largest book through the built server, and checks it as a printer would."""
import random

from service import Client, start

MAX_WORDS, MAX_OPEN = 250_000, 500

rng = random.Random(1)
letters = [chr(code) for code in range(0x1200, 0x1248)]
layout = {
    "line_width": 30_000,
    "lines_per_page": 36,
    "space": {"tightest": 200, "normal": 330, "loosest": 700},
    "widths": {letter: rng.randrange(500, 1000) for letter in letters},
}


def pages(client, printing):
    found, number = [], 1
    while number:
        reply = client.call(200, f"{printing}/pages?from={number}&limit=200")
        found += [page["lines"] for page in reply["pages"]]
        number = reply.get("next")
    return found


def words(count):
    return ["".join(rng.choices(letters, k=rng.randint(2, 7))) for _ in range(count)]


def largest_book():
    paragraphs, left = [], MAX_WORDS
    while left:
        count = min(left, rng.randint(10, 120))
        kind = "exercise" if rng.random() < 0.3 else "prose"
        paragraphs.append({"text": " ".join(words(count)), "kind": kind})
        left -= count
    plating = {"pages_per_plate": 8, "imposition": "folded"}
    return {"title": "ሒሳብ", "layout": layout, "plating": plating, "paragraphs": paragraphs}


def correction(number, text):
    printed = text.split()
    at = rng.randrange(len(printed) - 2)
    replacement = words(rng.choice([1, 3, 4, 10, 40, 250]))
    return {"paragraph": number, "find": " ".join(printed[at : at + 3]), "replace": " ".join(replacement)}


def exercises(page):
    return {line["paragraph"] for line in page if line["kind"] == "exercise"}


def plate_of(page):
    sheet, place = divmod(page - 1, 16)
    return 2 * sheet + (1 if place + 1 in (1, 4, 5, 8, 9, 12, 13, 16) else 2)


def check(texts, old, new, report):
    assert [exercises(page) for page in old] == [exercises(page) for page in new]

    for page in old + new:
        assert len(page) <= layout["lines_per_page"]
        for line in page:
            width = sum(line["space"] if c == " " else layout["widths"][c] for c in line["text"])
            assert width == line["width"] <= layout["line_width"]

    changed = [index + 1 for index in range(len(old)) if old[index] != new[index]]
    assert report["changed_pages"] == changed
    assert [plate["number"] for plate in report["plates"]] == sorted(set(map(plate_of, changed)))

    assert len(report["fitted"]) + len(report["waiting"]) == MAX_OPEN
    assert len(report["fitted"]) > MAX_OPEN / 2 and report["waiting"]
    for fitted in report["fitted"]:
        index = fitted["paragraph"] - 1
        texts[index] = texts[index].replace(fitted["find"], fitted["replace"])
    assert " ".join(line["text"] for page in new for line in page) == " ".join(texts)


def main():
    server = start()
    try:
        chair, book = Client(), largest_book()
        one_more = {**book, "paragraphs": book["paragraphs"] + [{"text": letters[0]}]}
        assert chair.call(400, "/editions", one_more)["error"] == "too_long"
        edition = "/editions/" + chair.call(201, "/editions", book)["id"]

        texts = [paragraph["text"] for paragraph in book["paragraphs"]]
        drafts = [correction(n, texts[n - 1]) for n in rng.sample(range(1, len(texts)), MAX_OPEN + 1)]
        for draft in drafts[:-1]:
            chair.call(201, edition + "/corrections", draft)
        assert chair.call(409, edition + "/corrections", drafts[-1])["error"] == "too_many"

        revision = chair.call(200, edition + "/plan")["revision"]
        chair.call(201, edition + "/printings", {"revision": revision})

        server.kill()
        server.wait()
        server = start()
        first, second = edition + "/printings/1", edition + "/printings/2"
        check(texts, pages(chair, first), pages(chair, second), chair.call(200, second))
    finally:
        server.terminate()
    assert server.wait(30) == 0


if __name__ == "__main__":
    main()
