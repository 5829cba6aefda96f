#!/usr/bin/env -S python3 -B
"""Tests how the built server takes its port. src/main.tests has its other ways to start or fail."""

import subprocess

from support import ADDRESS, EXAMPLE_PINS, PROGRAM, client, run_tests, server


def test_given_port_0_the_server_says_which_port_it_took_and_answers_there():
    with server(EXAMPLE_PINS, ("127.0.0.1", 0)) as (address, _):
        reply = client.fetch(address, 10, [(0, 0)])[0, 0]
    assert client.stamp(reply).hex() == "8d6f7226"


def test_the_server_exits_with_1_if_another_has_its_port():
    with server():
        command = [PROGRAM, "--listen", "%s:%d" % ADDRESS]
        second = subprocess.run(command, capture_output=True, text=True, timeout=30)
    assert second.returncode == 1 and "the address is already in use" in second.stderr, second


run_tests()
