#!/usr/bin/env python3
"""Has one member use up their drafts in an edition, which leaves everyone else's."""
import json
import pathlib

from service import Client, start

MAX_DRAFTED = 20_000
EXAMPLE = pathlib.Path(__file__).parent.parent / "example" / "edition.json"
DRAFT = {"paragraph": 1, "find": "ሦስት", "replace": "አምስት"}


def add_example(chair):
    """Returns the path of its corrections."""
    return chair.add_edition(json.loads(EXAMPLE.read_bytes())) + "/corrections"


def draft_and_withdraw(member, corrections):
    drafted = member.call(201, corrections, DRAFT)
    member.call(204, f"{corrections}/{drafted['id']}", method="DELETE")


def main():
    server = start()
    try:
        chair, bekele, chaltu = Client(), Client("bekele", "/join"), Client("chaltu", "/join")
        corrections = add_example(chair)
        for member in (bekele, chaltu):
            chair.call(204, f"/committee/{member.id}", method="PUT")

        for _ in range(MAX_DRAFTED):
            draft_and_withdraw(bekele, corrections)
        assert bekele.call(409, corrections, DRAFT)["error"] == "too_many"

        for method in ("DELETE", "PUT"):
            chair.call(204, f"/committee/{bekele.id}", method=method)
        server.kill()
        server.wait()
        server = start()
        assert bekele.call(409, corrections, DRAFT)["error"] == "too_many"

        draft_and_withdraw(chaltu, corrections)
        draft_and_withdraw(chair, corrections)
        draft_and_withdraw(bekele, add_example(chair))
    finally:
        server.terminate()
    assert server.wait(30) == 0


if __name__ == "__main__":
    main()
