// When an open screen or a script is told things. Other people's claims and offers make no
// difference to that.
import calls { Seen }
import tasks
import test_tabs { css }
import server/scenarios { TestClient, becomes_true, checkpoint, wait }
import ./bids { Stake, Target }
import ./kit/scene {
  Cast, best_free_agents, close_week, desk_of, in_week_one, make_offer, set_deadline, standing_of,
  start_season,
}
import ./league { Terms }
import ./leagues
import ./main { play }
import ./offers { Partner }
import ./teams
import ./trades

with scenarios, test_tabs

type Secret = nothing | bidding | withdrawing | offering

// What Cy needs to act with a single call. He already has a claim on `claimed`.
data Rival { cy: TestClient, claimed: Target, wanted: Target, bo: Partner, terms: Terms }

fn rival_in(cast: Cast) -> Rival {
  Cast { id, bo, cy, .. } = cast
  targets =
    best_free_agents(cy, id)[..2].map(it => Target { league_id: id, week: 1, athlete: it.id })
  cy.send(Server.bids.place(targets[0], Stake { amount: 5 }))
  Rival {
    cy,
    claimed: targets[0],
    wanted: targets[1],
    bo: Partner { league_id: id, week: 1, team_id: standing_of(bo, id).team.id },
    terms: Terms { gives: [desk_of(cy, id).roster[0].id] },
  }
}

fn Rival.act(self, secret: Secret) {
  match secret {
    :nothing => {}
    :bidding => @cy.send(Server.bids.place(@wanted, Stake { amount: 5 }))
    :withdrawing => @cy.send(Server.bids.withdraw(@claimed, Seen.of(Stake { amount: 5 })))
    :offering => @cy.send(Server.offers.make(@bo, @terms))
  }
}

// Ann has a league of her own, whose deadline is 0.4 seconds away.
fn spare_league(ann: TestClient) -> (Text, Moment) {
  id = ann.send(Server.leagues.create("Spare", "Owls"))
  ann.send(Server.teams.add_computer(id))
  start_season(ann, id)
  deadline = Clock.now() + 400ms
  set_deadline(ann, id, deadline)
  (id, deadline)
}

// `at` is the time since the deadline.
data Heard { at: Duration, says_locked: Bool }

// Returns each time that Ann's page is sent anything, while Cy acts half a second after the
// deadline.
fn heard_by_page(ann: TestClient, rival: Rival, secret: Secret) -> List<Heard> {
  (id, deadline) = spare_league(ann)
  tab = ann.open_tab("/leagues/{id}")
  var heard = List<Heard>(), known = tab.received_text().size
  for tick in 1..=30 {
    at = 100ms * tick
    wait(deadline + at - Clock.now())
    if tab.received_text().size > known {
      heard.push(Heard { at, says_locked: tab.has_text(css(".deadline"), "Claims are locked") })
    }

    known = tab.received_text().size
    if at == 500ms { rival.act(secret) }
  }

  tab.close()
  heard
}

test "a spare league's Claims screen doesn't show when a rival bids or makes an offer" {
  secret = each(Secret.bidding, :withdrawing, :offering)
  play(() => {
    cast = in_week_one()
    rival = rival_in(cast)
    quiet = heard_by_page(cast.ann, rival, :nothing)
    expect quiet.any(it => it.says_locked and it.at <= 2_100ms)
    expect heard_by_page(cast.ann, rival, secret) == quiet
  })
}

// Asks as a page that's following changes does. `digest` stands for the desk that it already has.
fn asking_to_wait(ann: TestClient, id: Str, seconds: Int, stamp: Str, digest: Str) -> TestClient {
  desk: Text = "%2F_calls%2Fmarket%2Fdesk %7B%22league_id%22%3A%22{id}%22%7D {digest}"
  ann
    .with_header("prefer", "wait={seconds}")
    .with_header("stet-owner", standing_of(ann, id).team.id)
    .with_header("stet-stamp", stamp)
    .with_header("stet-queries", desk)
}

// Ann has the latest desk, and asks to hear nothing until it changes.
fn waiting_for_news(ann: TestClient, id: Str) -> TestClient {
  first = asking_to_wait(ann, id, 0, "none", "none").post("/_calls/live", "")
  (stamp, result) = first.body.cut('\u{1e}')
  asking_to_wait(ann, id, 25, stamp, (result else "").words().list().get(1) else "none")
}

// Returns the answer's time since the deadline, in tenths of a second, and its status.
fn heard_by_script(ann: TestClient, rival: Rival, secret: Secret) -> (Int, Int) {
  (id, deadline) = spare_league(ann)
  script = waiting_for_news(ann, id)
  (heard, _) = tasks.all(
    () => {
      status = script.post("/_calls/live", "").status()
      ((Clock.now() - deadline).ms() / 100, status)
    },
    () => {
      _ = tasks.sleep(deadline + 500ms - Clock.now())
      rival.act(secret)
    },
  )

  heard
}

test "a script that asks the server to hold its answer can't tell when a rival bids or offers" {
  secret = each(Secret.bidding, :withdrawing, :offering)
  play(() => {
    cast = in_week_one()
    rival = rival_in(cast)
    quiet = heard_by_script(cast.ann, rival, :nothing)
    expect heard_by_script(cast.ann, rival, secret) == quiet
    refusal = waiting_for_news(cast.ann, cast.id).post("/_calls/live", "")
    expect refusal.status() == 404 and refusal.body.is_empty()
  })
}

// Whatever ended a wait could be someone else's save. This finds each route by itself.
test "every route answers at once, however it's asked to wait" {
  play(() => {
    Cast { id, ann, .. } = in_week_one()
    routes = scenarios.served_routes().sorted_by(((_, path)) => path == "/_calls/sign_out")
    expect routes.size > 40
    var slow = List<Text>()
    for (method, path) in routes {
      script = waiting_for_news(ann, id)
      for body in ["", "\{\"league_id\":\"{id}\"}"] {
        began = Clock.now()
        _ = script.call(method, path.replace("*", "leagues/{id}"), body)
        if Clock.now() - began > 50ms { slow.push("{method} {path}") }
      }
    }

    expect slow == []
  })
}

// ## Keeping up

test "an offer comes and goes within about two seconds, and only on its receiver's screen" {
  pause = each(0ms, 700ms, 1_900ms)
  play(() => {
    cast = in_week_one()
    Cast { id, ann, bo, .. } = cast
    rival = rival_in(cast)
    (anns, bos) = (ann.open_tab("/leagues/{id}"), bo.open_tab("/leagues/{id}/trades"))
    before = anns.screen()
    wait(pause)
    rival.act(:offering)
    expect becomes_true(2_100ms, () => bos.is_visible("From Rams"))
    wait(3s)
    expect anns.screen() == before

    close_week(ann, id)
    expect becomes_true(2_100ms, () => bos.is_visible("No offer is waiting for you."))
  })
}

test "a click is dropped if another offer has only just moved under it" {
  play(() => {
    Cast { id, ann, bo, cy } = in_week_one()
    for sender in [copy bo, copy cy] {
      _ = make_offer(sender, ann, id, Terms { gives: [desk_of(sender, id).roster[0].id] })
    }

    tab = ann.open_tab("/leagues/{id}/trades")
    first = if tab.texts(css(".waiting h3"))[0] == "From Elks" { bo } else { cy }
    tab.resize(1280, 1400)
    tab.hover(css(".waiting .team-card:first-child button", text: "Decline"))
    wait(3s)
    first.send(Server.offers.withdraw(first.send(Server.trades.tray(id)).sent[0].shown))
    expect becomes_true(2_100ms, () => tab.count(css(".waiting h3")) == 1)
    tab.pointer_down()
    tab.pointer_up()
    expect tab.screen().contains("That changed just as you pressed it")
    expect ann.send(Server.trades.tray(id)).waiting.size == 1
  })
}

test "an open screen adds nothing to the server's log, and notices when its session ends" {
  play(() => {
    Cast { id, bo, .. } = in_week_one()
    tab = bo.open_tab("/leagues/{id}")
    wait(3m)
    since = checkpoint()
    wait(10s)
    expect since.log_lines() == []

    expect bo.post("/_calls/session", "").status() == 204
    expect bo.post("/_calls/sign_out", "").status() == 204
    expect bo.post("/_calls/session", "").status() == 401
    expect becomes_true(2_100ms, () => tab.is_visible("Your session has ended."))
  })
}
