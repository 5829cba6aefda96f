#!/usr/bin/env -S python3 -B
"""Tests editor/client.py, mostly against a stand-in for a server that's busy, far away, down or
restarted. The tests mostly wait, so they all run at once."""

import contextlib
import itertools
import time
from concurrent.futures import ThreadPoolExecutor

from support import ADDRESS, EXAMPLE_PINS, StandIn, cases, client, run_tests, server


def fetch_names(patch, **options):
    cells = client.decode(client.fetch(ADDRESS, 10, [patch], **options)[patch])
    return {at: cell.name for at, cell in cells.items() if cell.name is not None}


def test_the_client_gives_each_name_with_its_cell():
    monument = dict(seed=10, q=0, r=0, kind="monument", name="Þórsmörk")
    with server(EXAMPLE_PINS + [monument]):
        assert fetch_names((1, 8)) == {(75, 60): "Old Tin Workings"}
        assert fetch_names((0, 0)) == {(0, 0): "Þórsmörk"}
        assert fetch_names((1, 8), names=False) == fetch_names((1, 8), zoom=0) == {}
        assert len(client.fetch(ADDRESS, 10, [(1, 8)])[1, 8]) == 1225


def stamps(replies):
    return {int.from_bytes(reply[20:24], "big") for reply in replies.values()}


def test_a_restart_with_new_landmarks_drops_the_older_patches():
    patches = [(q, 0) for q in range(40)]
    with StandIn(stamp_of=lambda number: 1 if number < 32 else 2).running() as stand_in:
        replies = client.fetch(stand_in.address, 7, patches)
    assert sorted(replies) == patches and stamps(replies) == {2}, stamps(replies)


def test_a_map_is_whole_and_of_one_world_whenever_the_landmarks_change():
    patches = [(q, 0) for q in range(5)]
    for window, zoom in itertools.product((1, 2, 5), (None, 2)):
        for changes in itertools.combinations_with_replacement(range(12), 2):
            stand_in = StandIn(stamp_of=lambda number: sum(number >= change for change in changes))
            with stand_in.running():
                replies = client.fetch(stand_in.address, 7, patches, window, zoom=zoom)
            assert sorted(replies) == patches and len(stamps(replies)) == 1, (window, changes)
            assert {reply[:4] for reply in replies.values()} == {b"ZM2!" if zoom else b"HEX!"}


def test_there_is_no_map_if_the_landmarks_never_settle():
    stand_in = StandIn(stamp_of=lambda number: number)
    with stand_in.running(), contextlib.suppress(TimeoutError):
        client.fetch(stand_in.address, 7, [(0, 0), (1, 0)])
        raise AssertionError("it returned a map")


@cases([({}, 5), ({"passes": 2}, 2), ({"tries": 0}, 5)])
def test_a_fetch_limits_its_passes_apart_from_its_tries(limits, passes):
    stand_in = StandIn(stamp_of=lambda number: number)
    with stand_in.running(), contextlib.suppress(TimeoutError):
        client.fetch(stand_in.address, 7, [(0, 0), (1, 0)], **limits)
    assert stand_in.requests == 2 * passes, stand_in.requests


def seconds_to_fetch(stand_in, count, zoom=2):
    start, positions = time.monotonic(), [(q, 0) for q in range(count)]
    assert sorted(client.fetch(stand_in.address, 7, positions, zoom=zoom)) == positions
    return time.monotonic() - start


# Four cores make about 57 sheets a second at zoom 2, and a picture has 69.
CROWDS = [(10, 69, 57), (10, 69, 25), (25, 40, 57), (3, 69, 10), (1, 40, 2)]


@cases((*crowd, apart) for crowd in CROWDS for apart in (0, 0.3))
def test_a_crowd_wastes_little_and_leaves_the_server_free(editors, count, pace, apart):
    def edit(number):
        time.sleep(number * apart)
        seconds_to_fetch(stand_in, count)

    with StandIn(pace).running() as stand_in, ThreadPoolExecutor(editors) as pool:
        list(pool.map(edit, range(editors)))
        backlog = stand_in.busy_until - time.monotonic()
        assert backlog < 2, backlog
        assert stand_in.requests < 1.25 * editors * count, stand_in.requests


@cases(itertools.product((1, 1.5), (None, 2)))
def test_one_editor_keeps_many_requests_on_their_way_to_a_distant_server(lag, zoom):
    with StandIn(lag=lag).running() as stand_in:
        # That's four round trips at the client's 32 a time, and one to see that there's room.
        assert seconds_to_fetch(stand_in, 120, zoom) < 6 * lag


@cases([(0.02,), (0.15,)])
def test_lost_replies_are_asked_for_again(loss):
    with StandIn(loss=loss).running() as stand_in:
        seconds_to_fetch(stand_in, 100)


# Each outage comes after the server has been up for a time.
OUTAGES = [[(up, down)] for up in (0, 1, 3.8) for down in (0.5, 3, 7, 9)] + [[(1, 7), (2, 7)]]


@cases(itertools.product(OUTAGES, (False, True)))
def test_a_fetch_outlasts_any_outages_of_under_ten_seconds(outages, refusing):
    stand_in, fetch = StandIn(pace=25), None
    with ThreadPoolExecutor() as pool:
        for up, down in outages:
            with stand_in.running():
                fetch = fetch or pool.submit(seconds_to_fetch, stand_in, 100)
                time.sleep(up)
            with stand_in.down(refusing):
                time.sleep(down)
        with stand_in.running():
            fetch.result()


@cases(itertools.product((0, 1, 3), (False, True)))
def test_a_fetch_gives_up_10_to_15_seconds_after_the_last_reply(up, refusing):
    stand_in = StandIn(pace=25)
    with ThreadPoolExecutor() as pool:
        with stand_in.running():
            fetch = pool.submit(seconds_to_fetch, stand_in, 100)
            time.sleep(up)
        with stand_in.down(refusing):
            start = time.monotonic()
            assert isinstance(fetch.exception(), TimeoutError), fetch.exception()
            assert 10 <= time.monotonic() - start <= 15, time.monotonic() - start


run_tests(at_once=True)
