#!/usr/bin/env -S python3 -B
"""Fetches from a stand-in for a server that's busy, far away or down. The cases mostly wait, so
they all run at once."""

import itertools
import time
from concurrent.futures import ThreadPoolExecutor

from support import StandIn, cases, client, run_tests


def seconds_to_fetch(server, count, zoom=2):
    start, positions = time.monotonic(), [(q, 0) for q in range(count)]
    assert sorted(client.fetch(server.address, 7, positions, zoom=zoom)) == positions
    return time.monotonic() - start


# Four cores make about 57 sheets a second at zoom 2, and a picture has 69.
CROWDS = [(10, 69, 57), (10, 69, 25), (25, 40, 57), (3, 69, 10), (1, 40, 2)]


@cases((*crowd, apart) for crowd in CROWDS for apart in (0, 0.3))
def test_a_crowd_wastes_little_and_leaves_the_server_free(editors, count, pace, apart):
    def edit(number):
        time.sleep(number * apart)
        seconds_to_fetch(server, count)

    with StandIn(pace).running() as server, ThreadPoolExecutor(editors) as pool:
        list(pool.map(edit, range(editors)))
        assert server.busy_until - time.monotonic() < 2, server.busy_until - time.monotonic()
        assert server.requests < 1.25 * editors * count, server.requests


@cases(itertools.product((1, 1.5), (None, 2)))
def test_one_editor_keeps_many_requests_on_their_way_to_a_distant_server(lag, zoom):
    with StandIn(lag=lag).running() as server:
        # That's four round trips at the client's 32 a time, and one to see that there's room.
        assert seconds_to_fetch(server, 120, zoom) < 6 * lag


@cases([(0.02,), (0.15,)])
def test_lost_replies_are_asked_for_again(loss):
    with StandIn(loss=loss).running() as server:
        seconds_to_fetch(server, 100)


# Each outage comes after the server has been up for a time.
OUTAGES = [[(up, down)] for up in (0, 1, 3.8) for down in (0.5, 3, 7, 9)] + [[(1, 7), (2, 7)]]


@cases(itertools.product(OUTAGES, (False, True)))
def test_a_fetch_outlasts_any_outages_of_under_ten_seconds(outages, refusing):
    server, fetch = StandIn(pace=25), None
    with ThreadPoolExecutor() as pool:
        for up, down in outages:
            with server.running():
                fetch = fetch or pool.submit(seconds_to_fetch, server, 100)
                time.sleep(up)
            with server.down(refusing):
                time.sleep(down)
        with server.running():
            fetch.result()


@cases(itertools.product((0, 1, 3), (False, True)))
def test_a_fetch_gives_up_10_to_15_seconds_after_the_last_reply(up, refusing):
    server = StandIn(pace=25)
    with ThreadPoolExecutor() as pool:
        with server.running():
            fetch = pool.submit(seconds_to_fetch, server, 100)
            time.sleep(up)
        with server.down(refusing):
            start = time.monotonic()
            assert isinstance(fetch.exception(), TimeoutError), fetch.exception()
            assert 10 <= time.monotonic() - start <= 15, time.monotonic() - start


run_tests(at_once=True)
