#!/usr/bin/env python3
"""Checks what an operator does with the built program: settings, TLS, a restore and an upgrade."""
import os
import re
import shutil
import ssl
import subprocess
import sys

sys.path.insert(0, os.path.join(os.path.dirname(__file__), "support"))
from peer import PORT, Candidate, Device, Peer, prefer, private, spellings_of, use

DEVICES = ["ann/pc", "bob/pc"]


def the_readme_example_runs_as_shown():
    with open(os.path.join(os.path.dirname(__file__), "..", "README.md"), encoding="utf-8") as file:
        section = file.read().split("## Try it")[1].split("\n## ")[0]
    starting, asking = section.split("In a second terminal")
    settings = dict(re.findall(r"export (\w+)=(\S+)", starting))
    script = "\n".join(re.findall(r"^    (.*)", asking, re.M)).replace("/7400", f"/{PORT}")
    with Peer([], DATA="example", **settings):
        printed = subprocess.check_output(["bash"], input=script, encoding="utf-8", timeout=30)

    replies = re.sub(r'"(id|cursor)":"[^"]+"', r'"\1":"…"', printed).splitlines()
    assert len(replies) == 7 and replies == re.findall(r"^# (.*)", script, re.M), printed


def bad_settings_are_refused():
    assert Peer(["ann"]).exit_code() == 2
    assert Peer(DEVICES, RECEIPT_KEY="short").exit_code() == 2
    assert Peer(DEVICES, "--key", "key.pem").exit_code() == 2
    assert Peer(DEVICES, DATA="mistyped", DATA_THERE="1").exit_code() == 2


def tls_is_required_once_it_is_on():
    subprocess.run(
        "openssl req -x509 -newkey rsa:2048 -nodes -days 1 -subj /CN=localhost"
        " -addext subjectAltName=DNS:localhost -keyout key.pem -out cert.pem".split(),
        check=True,
        capture_output=True,
    )
    with Peer(DEVICES, "--certificate", "cert.pem", "--key", "key.pem", DATA="tls") as peer:
        ann = Device("ann/pc", ssl.create_default_context(cafile="cert.pem"))
        assert ann.push([use("かんじ", "漢字", 1)]) == "saved"
        assert spellings_of(ann.rank("かんじ")) == ["漢字"]
        try:
            Device("bob/pc")
        except (ConnectionError, ValueError):
            pass  # It got a reset, or a TLS alert in place of JSON.
        else:
            raise AssertionError("a device signed in without TLS")

        peer.process.terminate()
        assert peer.process.wait(10) == 0


def a_restore_is_noticed():
    with Peer(DEVICES):
        assert Device("ann/pc").push([use("かんじ", "漢字", 1)]) == "saved"
        before_backup = Device("bob/pc").pull_all().cursor
    shutil.copytree("data", "backup")

    with Peer(DEVICES):
        assert Device("ann/pc").push([use("かんじ", "感じ", 1)]) == "saved"
        after_backup = Device("bob/pc").pull_all(before_backup).cursor

    with Peer(DEVICES, DATA="backup"):
        assert Device("ann/pc").push([use("かんじ", "幹事", 2)]) == "saved"
        assert spellings_of(Device("bob/pc").rank("かんじ")) == ["幹事", "漢字"]
        habits = Device("bob/pc").pull_all(before_backup).habits
        assert [habit["spelling"] for habit in habits] == ["幹事"]
        assert Device("bob/pc").ask(type="pull", after=after_backup)["code"] == "bad_cursor"


def data_in_the_first_layout_opens():
    """The program that saved support/first_layout also gave Bob this cursor and this receipt.

    Ann had used かんじ/幹事 three times, and Bob had forgotten all three. Then she had marked
    てんしょく/転職 and used it twice.
    """
    cursor = "4@066468405562d02fe557818f00f7ce51"
    receipt = "amG3IWgseXbs7omlpzb3vf7TmnzASbXEemEZmdge1Hk="
    word = {"reading": "かんじ", "spelling": "幹事", "typist": "ann"}
    tally = {"device": "pc", "uses": 3, "forgotten": 3, "receipt": receipt}
    forget = {"type": "forget", **word, "device": "pc", "count": 3, "receipt": receipt}
    shutil.copytree(os.path.join(os.path.dirname(__file__), "support", "first_layout"), "upgraded")

    ids, new_cursor = set(), None
    for _ in ["the upgrade", "a restart"]:
        with Peer([*DEVICES, "cho/pc"], DATA="upgraded"):
            ann, bob, cho = Device("ann/pc"), Device("bob/pc"), Device("cho/pc")
            assert Device("bob/pc").ask(type="pull", after=cursor)["code"] == "bad_cursor"
            new_cursor = new_cursor or bob.pull_all().cursor
            page = bob.ask(type="pull", after=new_cursor)
            assert (page["habits"], page["withdrawn"], page["more"]) == ([], [], False)
            assert bob.push([forget]) == "saved"

            [habit] = cho.pull_all().habits
            ids.add(habit.pop("id"))
            assert habit == {**word, "private": False, "tallies": [tally]} and len(ids) == 1
            assert ann.rank("てんしょく") == [Candidate("転職", 2000, 2, 0)]
            assert bob.rank("てんしょく") == []

    with Peer(DEVICES, DATA="upgraded"):
        assert Device("ann/pc").push([use("かんじ", "幹事", 4)]) == "saved"
        assert spellings_of(Device("bob/pc").rank("かんじ")) == ["幹事"]


def news(device, cursor):
    page = device.ask(type="pull", after=cursor)
    return page["habits"], page["withdrawn"], page["preferences"]


def data_from_before_preferences_opens():
    """The program that saved support/before_preferences also gave out this cursor and receipt.

    Under かんじ, Bob had 監事 200 and 感じ 5, Cho had 幹事 20, and Ann had 幹事 6 and 監事 1.
    """
    cursor = "5@0664744be8bdc06d618b804650532fb1"
    receipt = "j/9kdzr2927ioODJcwjYz+hNDFn+p32Ia6NvIj7UvsQ="
    word = {"reading": "かんじ", "spelling": "監事"}
    support = os.path.join(os.path.dirname(__file__), "support")
    shutil.copytree(os.path.join(support, "before_preferences"), "office")

    with Peer([*DEVICES, "ann/laptop"], DATA="office"):
        ann, laptop, bob = Device("ann/pc"), Device("ann/laptop"), Device("bob/pc")
        assert ann.rank("かんじ") == [
            Candidate("監事", 9888, 1, 200),
            Candidate("幹事", 6888, 6, 20),
            Candidate("感じ", 222, 0, 5),
        ]
        assert Device("ann/pc").ask(type="pull", after=cursor)["code"] == "bad_cursor"
        habits, _, _, cursor = ann.pull_all()
        ids = [habit["id"] for habit in habits]
        assert len(set(ids)) == len(ids) == 5
        assert news(ann, cursor) == ([], [], [])

        assert ann.push([prefer("かんじ", "監事", "block")]) == "saved"
        blocked = [Candidate("幹事", 14000, 6, 20), Candidate("感じ", 2000, 0, 5)]
        assert ann.rank("かんじ") == laptop.rank("かんじ") == blocked
        assert news(laptop, cursor) == ([], [], [{**word, "choice": "block", "turn": 1}])
        assert news(bob, cursor) == ([], [], [])
        assert bob.rank("かんじ") == [
            Candidate("監事", 200370, 200, 1),
            Candidate("幹事", 9629, 0, 26),
            Candidate("感じ", 5000, 5, 0),
        ]

        tally = {"typist": "bob", "device": "pc", "count": 200, "receipt": receipt}
        assert ann.push([{"type": "forget", **word, **tally}]) == "saved"

        own = laptop.ask(type="pull", after=cursor, mine=True)
        assert (own["habits"], own["preferences"]) == ([], [{**word, "choice": "block", "turn": 1}])
        assert [habit["id"] for habit in laptop.pull_all(own["cursor"]).habits] == ids[:1]
        assert [habit["id"] for habit in laptop.pull_all(mine=True).habits] == ids[3:]


def data_with_numbered_ids_opens():
    """The program that saved support/numbered_ids gave Bob this cursor, and the ids 1, 4 and 5.

    Ann had used 野菜, a private 病, 山梨 and 転職, and had pinned 野菜. After Bob's pull, she
    marked 転職.
    """
    cursor = "6@0664776ee243c02e647489ba67d8e99f"
    support = os.path.join(os.path.dirname(__file__), "support")
    pulls = []
    for copy in ["one", "other"]:
        shutil.copytree(os.path.join(support, "numbered_ids"), copy)
        with Peer(DEVICES, DATA=copy):
            assert Device("bob/pc").ask(type="pull", after=cursor)["code"] == "bad_cursor"
            ann, bob = Device("ann/pc"), Device("bob/pc")
            habits, withdrawn, preferences = news(ann, None)
            own = [(habit["spelling"], habit["private"]) for habit in habits]
            assert own == [("野菜", False), ("病", True), ("山梨", False), ("転職", True)]
            assert withdrawn == [] and [it["spelling"] for it in preferences] == ["野菜"]

            shared, _, _, later = bob.pull_all()
            assert shared == [habits[0], habits[2]]
            assert ann.push([private("やまなし", "山梨")]) == "saved"
            assert news(bob, later) == ([], [shared[1]["id"]], [])
            pulls.append({habit["id"] for habit in shared})

    assert not pulls[0] & pulls[1], "the ids could show the old gaps"


the_readme_example_runs_as_shown()
bad_settings_are_refused()
tls_is_required_once_it_is_on()
a_restore_is_noticed()
data_in_the_first_layout_opens()
data_from_before_preferences_opens()
data_with_numbered_ids_opens()
