#!/usr/bin/env python3
"""Checks what an operator does with the built program: settings, TLS, a kill and a restore."""
import os
import shutil
import ssl
import subprocess
import sys

sys.path.insert(0, os.path.join(os.path.dirname(__file__), "support"))
from peer import Device, Peer, use

DEVICES = ["ann/pc", "bob/pc"]


def bad_settings_are_refused():
    assert Peer(["ann"]).exit_code() == 2
    assert Peer(DEVICES, RECEIPT_KEY="short").exit_code() == 2
    assert Peer(DEVICES, "--key", "key.pem").exit_code() == 2


def tls_is_required_once_it_is_on():
    subprocess.run(
        "openssl req -x509 -newkey rsa:2048 -nodes -days 1 -subj /CN=localhost"
        " -addext subjectAltName=DNS:localhost -keyout key.pem -out cert.pem".split(),
        check=True,
        capture_output=True,
    )
    with Peer(DEVICES, "--certificate", "cert.pem", "--key", "key.pem", DATA="tls") as peer:
        ann = Device("ann/pc", ssl.create_default_context(cafile="cert.pem"))
        assert ann.push([use("かんじ", "漢字", 1)]) == "saved"
        assert ann.rank("かんじ") == ["漢字"]
        try:
            Device("bob/pc")
        except (ConnectionError, ValueError):
            pass  # It got a reset, or a TLS alert in place of JSON.
        else:
            raise AssertionError("a device signed in without TLS")

        peer.process.terminate()
        assert peer.process.wait(10) == 0


def a_restore_is_noticed():
    with Peer(DEVICES):
        assert Device("ann/pc").push([use("かんじ", "漢字", 1)]) == "saved"
        _, before_backup = Device("bob/pc").pull_all()
    shutil.copytree("data", "backup")

    with Peer(DEVICES):
        assert Device("ann/pc").push([use("かんじ", "感じ", 1)]) == "saved"
        _, after_backup = Device("bob/pc").pull_all(before_backup)

    with Peer(DEVICES, DATA="backup"):
        assert Device("ann/pc").push([use("かんじ", "幹事", 2)]) == "saved"
        assert Device("bob/pc").rank("かんじ") == ["幹事", "漢字"]
        habits, _ = Device("bob/pc").pull_all(before_backup)
        assert [habit["spelling"] for habit in habits] == ["幹事"]
        assert Device("bob/pc").ask(type="pull", after=after_backup)["code"] == "bad_cursor"


bad_settings_are_refused()
tls_is_required_once_it_is_on()
a_restore_is_noticed()
