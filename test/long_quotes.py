#!/usr/bin/env python3
"""Reprints the largest book with corrections that each quote as many words as they may, across page breaks."""
import random

from service import Client, start

PAGES, LINES, LINE_WORDS = 2_000, 5, 25
PARAGRAPH_WORDS, QUOTED_WORDS = 10_000, 1_000
PAGE_WORDS = LINES * LINE_WORDS

rng = random.Random(1)
letters = [chr(code) for code in range(0x1200, 0x1248)]
NEW = letters.pop()


def take_over(chair, words, page_lines, line_words, spare_lines, spare_words):
    """Every word is one letter."""
    lines = [
        {"paragraph": at // PARAGRAPH_WORDS + 1, "text": " ".join(words[at : at + line_words])}
        for at in range(0, len(words), line_words)
    ]
    book = {
        "title": "ንባብ",
        "layout": {
            "line_width": 3 * (line_words + spare_words),
            "lines_per_page": page_lines + spare_lines,
            "space": {"tightest": 1, "normal": 1, "loosest": 2},
            "widths": {letter: 2 for letter in letters + [NEW]},
        },
        "plating": {"pages_per_plate": 1, "imposition": "consecutive"},
        "pages": [{"lines": lines[at : at + page_lines]} for at in range(0, len(lines), page_lines)],
    }
    return chair.add_edition(book)


def draft(chair, edition, start, found, replacement):
    paragraph = start // PARAGRAPH_WORDS + 1
    body = {"paragraph": paragraph, "find": " ".join(found), "replace": " ".join(replacement)}
    chair.call(201, edition + "/corrections", body)


def words_by_page(pages):
    return [" ".join(line["text"] for line in page["lines"]).split() for page in pages]


def edit_both_ends(chair):
    """Each correction quotes eight pages, adds five words to the first and cuts five from the last."""
    words = rng.choices(letters, k=PAGES * PAGE_WORDS)
    edition = take_over(chair, words, LINES, LINE_WORDS, spare_lines=1, spare_words=0)
    expected = [words[at : at + PAGE_WORDS] for at in range(0, len(words), PAGE_WORDS)]
    for start in range(0, len(words), QUOTED_WORDS):
        found = words[start : start + QUOTED_WORDS]
        draft(chair, edition, start, found, [NEW] * 5 + found[:-5])
        expected[start // PAGE_WORDS][:0] = [NEW] * 5
        del expected[(start + QUOTED_WORDS) // PAGE_WORDS - 1][-5:]

    report, pages = chair.release(edition), words_by_page(chair.pages(edition, 2))
    assert not report["waiting"]
    assert pages == expected and len(report["plates"]) == 2 * len(report["fitted"]) == 500


def spill_far(chair):
    """Each page has one word and room for another, and each correction quotes nearly a thousand pages."""
    words = rng.choices(letters, k=PAGES)
    edition = take_over(chair, words, page_lines=1, line_words=1, spare_lines=0, spare_words=1)
    expected = []
    for start in range(0, PAGES, QUOTED_WORDS):
        half = words[start : start + QUOTED_WORDS]
        draft(chair, edition, start, half[:900], half[:450] + [NEW] * 100 + half[450:900])
        expected += half[:450] + [NEW] * 100 + half[450:]

    report, pages = chair.release(edition), words_by_page(chair.pages(edition, 2))
    assert not report["waiting"]
    assert [word for page in pages for word in page] == expected and len(report["plates"]) == 200


def main():
    server = start()
    try:
        chair = Client()
        edit_both_ends(chair)
        spill_far(chair)
    finally:
        server.terminate()
    assert server.wait(30) == 0


if __name__ == "__main__":
    main()
