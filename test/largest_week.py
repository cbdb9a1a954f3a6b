#!/usr/bin/env python3
"""Plays the largest possible week on the built server, in which twelve managers bid on every free
agent and trade all that they may. They then go on trading for the longest season."""
import json
import os
import re
import subprocess
import tempfile
import time
import urllib.request
import uuid
from pathlib import Path

TEAMS, ROSTER_LIMIT, ALLOWANCE, WEEKS, WEEKLY_TRADES = 12, 12, 1000, 26, 5


def wait_for(log, pattern):
    for _ in range(600):
        if found := re.search(pattern, log.read_text()):
            return found
        time.sleep(0.05)
    raise TimeoutError(f"the server never logged {pattern}")


class Manager:
    def __init__(self, name, log):
        self.name = name
        self.browser = urllib.request.build_opener(
            urllib.request.HTTPCookieProcessor(), urllib.request.ProxyHandler({})
        )
        account = dict(name=name, email=f"{name}@example.com", password="a-password")
        self.call("account/join", **account)
        code = wait_for(log, rf'(?s)to "{name}@.*?mail:   (\S+)\n').group(1)
        self.call("account/join", **account, code=code)

    def call(self, route, **arguments):
        headers = {"content-type": "application/json", "idempotency-key": str(uuid.uuid4())}
        url = f"{os.environ['URL']}/_calls/{route}"
        request = urllib.request.Request(url, json.dumps(arguments).encode(), headers)
        with self.browser.open(request, timeout=30) as reply:
            return json.load(reply)


def start_league(commissioner, others):
    league_id = commissioner.call("leagues/create", name="Largest", team_name=commissioner.name)
    overview = commissioner.call("leagues/overview", league_id=league_id)
    for manager in others:
        manager.call("invitations/accept", code=overview["invite_code"], team_name=manager.name)
    largest = dict(overview["settings"], roster_limit=ROSTER_LIMIT, allowance=ALLOWANCE, weeks=WEEKS)
    change = dict(was=overview["settings"], now=largest)
    commissioner.call("commissioner/change_settings", league_id=league_id, change=change)
    seen = commissioner.call("leagues/overview", league_id=league_id)
    commissioner.call("seasons/start", seen=seen)
    return league_id


def timed(what, call):
    began = time.monotonic()
    result = call()
    print(f"{what} in {time.monotonic() - began:.2f} s.")
    return result


def offer_three(league_id, week, sender, receiver, **dollars):
    standings = sender.call("seasons/standings", league_id=league_id)
    teams = {team["team"]["name"]: team for team in standings}
    own, theirs = teams[sender.name], teams[receiver.name]
    gives, gets = ([athlete["id"] for athlete in team["roster"][:3]] for team in (own, theirs))
    partner = dict(league_id=league_id, week=week, team_id=theirs["team"]["id"])
    sender.call("offers/make", partner=partner, terms=dict(gives=gives, gets=gets, **dollars))


def trade_to_the_limit(league_id, week, managers):
    for pair in zip(managers[::2], managers[1::2]):
        # The whole allowance goes there and back twice, and the last trade has no dollars.
        for i in range(WEEKLY_TRADES):
            sender, receiver = pair[i % 2], pair[1 - i % 2]
            offer_three(league_id, week, sender, receiver, pays=ALLOWANCE * (week == 1 and i < 4))
            waiting = receiver.call("trades/tray", league_id=league_id)["waiting"]
            [offer] = [offer for offer in waiting if offer["sender"]["team"] == sender.name]
            receiver.call("offers/accept", shown=offer["shown"], drops=[])


def play(log):
    managers = [Manager(f"manager{i}", log) for i in range(TEAMS)]
    commissioner = managers[0]
    league_id = start_league(commissioner, managers[1:])
    for athlete in commissioner.call("market/free_agents", league_id=league_id):
        target = dict(league_id=league_id, week=1, athlete=athlete["id"])
        for manager in managers:
            manager.call("bids/place", target=target, offer=dict(amount=10))

    # Each manager has an open offer to everyone but their trading partner.
    for i, sender in enumerate(managers):
        for receiver in managers[: i - i % 2] + managers[i - i % 2 + 2 :]:
            offer_three(league_id, 1, sender, receiver)
    desk = timed("The desk came", lambda: commissioner.call("market/desk", league_id=league_id))
    assert len(set(desk["marks"]["in_offer"])) == 3 * (TEAMS - 1)
    all_in = dict(league_id=league_id, terms=dict(pays=ALLOWANCE))
    spoiled = timed("A forecast came", lambda: commissioner.call("trades/forecast", **all_in))
    assert len(spoiled) == 84
    trade_to_the_limit(league_id, 1, managers)
    tray = timed("The offers came", lambda: commissioner.call("trades/tray", league_id=league_id))
    assert (len(tray["waiting"]), len(tray["sent"]), tray["trades_left"]) == (10, 11, 0)

    timed("The week closed", lambda: commissioner.call("weeks/close", league_id=league_id, week=1))

    # Every bid is tied, so the teams take turns until their six open spots are filled.
    standings = commissioner.call("seasons/standings", league_id=league_id)
    assert [team["left"] for team in standings] == [ALLOWANCE - 6 * 10] * TEAMS
    owned = {athlete["id"] for team in standings for athlete in team["roster"]}
    assert len(owned) == TEAMS * ROSTER_LIMIT
    for manager in managers:
        claims = manager.call("results/report", league_id=league_id)["claims"]
        assert len(claims) == 84 and all(claim["reason"] for claim in claims)

    for week in range(2, WEEKS + 1):
        trade_to_the_limit(league_id, week, managers)
        commissioner.call("weeks/close", league_id=league_id, week=week)
    logged = timed("The log came", lambda: commissioner.call("trades/log", league_id=league_id))
    assert len(logged) == WEEKS * TEAMS * WEEKLY_TRADES // 2


with tempfile.TemporaryDirectory() as folder:
    log = Path(folder, "server.log")
    settings = dict(os.environ, SMTP="log", DATA=f"{folder}/data")
    with log.open("w") as output:
        server = subprocess.Popen(os.environ["PROGRAM"], env=settings, stdout=output, stderr=output)
    try:
        wait_for(log, "listening on")
        play(log)
    finally:
        server.terminate()
        server.wait()
