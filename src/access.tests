import calls { Edit }
import server/access_test { Customer }
import server/scenarios { TestClient, anonymous }
import server/two_worlds
import ../share/orders { Order }
import ./bids
import ./credits
import ./helpers/accounts { id_of, joined, signed_in }
import ./helpers/bidding {
  bid, current_order, ordinary_order, placing, stand, standing_order, stopping, withdrawing,
}
import ./helpers/warm_up { funded, reporting, started }
import ./main { play }
import ./people
import ./reports { Figures }
import ./rounds

// This finds each export by itself, and fails if a member can see or change what's another's, or
// use what's only for a postmaster. What the whole cooperative is meant to see is listed here.
test "each route keeps users apart" with scenarios {
  set_time_limit(5m)
  access_test.run(play_while_bidding, set_up_users, [
    :shared("/_calls/account/join"),
    :shared("/_calls/reset/*"),
    :shared("/_calls/bids/count"),
    :shared("/_calls/credits/holdings"),
    :shared("/_calls/days/*"),
    :shared("/_calls/ramp/so_far"),
    :shared("/_calls/statement/lines"),
  ])
}

// The test above lets a `:shared` route send anything. The next three play a scene twice, changing
// only a secret, and fail if any route then sends an outsider something different.
test "only a postmaster can tell what a member's email address is" with scenarios {
  set_time_limit(5m)
  two_worlds.run(play, worlds => {
    (admin, bo) = (started(), funded("bo", 1_000))
    _ = worlds.secretly_either(
      owner: admin,
      outsiders: [bo, anonymous()],
      () => admin.post_call(Server.people.invite("Ann", "ann@example.com", :member)),
      () => admin.post_call(Server.people.invite("Ann", "amy@example.com", :member)),
    )

    // A whole day goes by, so that every call has been seen to work.
    bid(bo, 1, 100, 1)
    bo.send(withdrawing(bo, 1))
    stand(bo, 1, 2_000, 10)
    bo.send(stopping(bo))
    bid(bo, 1, 500, 10)
    bo.send(Server.credits.give_back(1))
    _ = admin.send(Server.rounds.set_goal(Edit.of(10_000, 2_000)))
    admin.send(Server.rounds.close(1))
    admin.send(reporting(admin, 1, [(500, 0)]))
    _ = joined("di")
    di_id = id_of(admin, "di")
    admin.send(Server.people.set_disabled(di_id, true))
    admin.send(Server.credits.reclaim(di_id))
  })
}

// Ann has 1,000 credits. She pledges all of them in one world, and 6 in the other.
fn bid_secretly(edit worlds: two_worlds.Worlds, ann: TestClient, outsiders: [TestClient]) {
  _ = worlds.secretly_either(
    owner: ann,
    outsiders: outsiders,
    () => ann.post_call(placing(1, ordinary_order(1_000, 95, mailing: "Secret sale"))),
    () => ann.post_call(placing(1, ordinary_order(100, 1))),
  )

  // She reads it now, in case she's signed out before the end.
  _ = ann.send(Server.bids.mine())
}

// Has each rival make every call that moves credits or bids, some of them aimed at Ann. Di has left
// with no bid.
fn probe(pat: TestClient, bo: TestClient) {
  _ = joined("di")
  (ann_id, di_id) = (id_of(pat, "ann"), id_of(pat, "di"))
  pat.send(Server.credits.grant([di_id, id_of(pat, "admin")], 500))
  pat.send(Server.people.set_disabled(di_id, true))
  for rival in [bo, pat] {
    _ = rival.post_call(Server.credits.grant([ann_id, id_of(pat, "admin")], 500))
    bid(rival, 1, 500, 10)
    rival.send(withdrawing(rival, 1))
    stand(rival, 1, 2_000, 10)
    rival.send(stopping(rival))
    rival.send(Server.credits.give_back(1))
    _ = rival.post_call(Server.rounds.set_goal(Edit.of(10_000, 1_000)))
    _ = rival.post_call(Server.reports.enter(1, []))
    _ = rival.post_call(Server.reports.enter(1, [
      Figures { member_id: ann_id, sent: 200, bounced: 0 },
    ]))
    _ = rival.post_call(Server.credits.reclaim(ann_id))
    _ = rival.post_call(Server.credits.reclaim(di_id))
    _ = rival.post_call(Server.people.withdraw(ann_id))
  }
}

test "nothing that the postmaster or a rival does tells them what's in a sealed bid"
    with scenarios {
  set_time_limit(5m)
  has_left = each(false, true)
  two_worlds.run(
    play,
    worlds => {
      (pat, ann, bo) = (started(), funded("ann", 1_000), funded("bo", 1_000))
      bid_secretly(edit worlds, ann, [pat, bo, anonymous()])
      if has_left {
        pat.send(Server.people.set_disabled(id_of(pat, "ann"), true))
      }

      probe(pat, bo)
    },
    except: ["POST /_calls/rounds/close"],
  )
}

test "nothing that the postmaster or a rival does tells them who has bid" with scenarios {
  set_time_limit(5m)
  have_left = each(false, true)
  two_worlds.run(
    play,
    worlds => {
      (pat, ann, bo, cy) =
        (started(), funded("ann", 1_000), funded("bo", 1_000), funded("cy", 1_000))
      _ = worlds.secretly_either(
        owner: ann,
        outsiders: [pat, bo, anonymous()],
        () => ann.post_call(placing(1, ordinary_order(100, 1))),
        () => cy.post_call(placing(1, ordinary_order(100, 1))),
      )

      _ = ann.send(Server.bids.mine())
      for name in ["ann", "cy"] {
        pat.send(Server.people.set_disabled(id_of(pat, name), have_left))
      }

      probe(pat, bo)
    },
    except: ["POST /_calls/rounds/close"],
  )
}

// Results can't be entered, or credits taken back, while any bid is sealed. So this is the scene in
// which they can.
test "a bid that was replaced is still secret once the day is closed and settled" with scenarios {
  set_time_limit(5m)
  two_worlds.run(play, worlds => {
    (pat, ann, bo) = (started(), funded("ann", 1_000), funded("bo", 1_000))
    bid_secretly(edit worlds, ann, [pat, bo, anonymous()])
    probe(pat, bo)
    last = ordinary_order(600, 12, mailing: "Second thoughts")
    _ = ann.send(placing(1, last, was: current_order(ann)))
    bid(bo, 1, 700, 8)
    pat.send(Server.rounds.close(1))
    pat.send(reporting(pat, 1, [(600, 13), (400, 0)]))
    pat.send(Server.credits.reclaim(id_of(pat, "di")))
  })
}

// ## Standing bids

// On day 1, all three of these ask for 1,000 at 10.
fn anns_order(kind: Int) -> Order {
  match kind {
    0 => ordinary_order(1_000, 10)
    1 => standing_order(2_350, 10)
    else => standing_order(9_000, 10, limit: 1_200)
  }
}

// Ann's bid is of one kind in each world. Returns the postmaster, Ann and Bo.
fn stand_secretly(
  edit worlds: two_worlds.Worlds,
  kinds: (Int, Int),
) -> (TestClient, TestClient, TestClient) {
  (pat, ann, bo) = (started(), funded("ann", 1_000), funded("bo", 1_000))
  _ = worlds.secretly_either(
    owner: ann,
    outsiders: [pat, bo, anonymous()],
    () => ann.post_call(placing(1, anns_order(kinds.0))),
    () => ann.post_call(placing(1, anns_order(kinds.1))),
  )

  _ = ann.send(Server.bids.mine())
  probe(pat, bo)
  (pat, ann, bo)
}

// Di's credits can only be taken back once no bid is sealed.
fn close_and_reclaim(pat: TestClient) {
  pat.send(Server.rounds.close(1))
  pat.send(Server.credits.reclaim(id_of(pat, "di")))
}

test "until the results are in, nobody else can tell that a bid is standing" with scenarios {
  set_time_limit(5m)
  (kinds, is_closed) = (each((0, 1), (1, 2)), each(false, true))
  two_worlds.run(
    play,
    worlds => {
      (pat, _, _) = stand_secretly(edit worlds, kinds)
      if is_closed { close_and_reclaim(pat) }
    },
    except: ["POST /_calls/reports/enter"],
  )
}

// With 21 bounces it ends, with more left in one world.
test "nobody else can tell what's left of a standing bid, or its limit" with scenarios {
  set_time_limit(5m)
  bounced = each(0, 21)
  two_worlds.run(
    play,
    worlds => {
      (pat, _, _) = stand_secretly(edit worlds, (1, 2))
      close_and_reclaim(pat)
      pat.send(reporting(pat, 1, [(1_000, bounced)]))
    },
    except: ["POST /_calls/rounds/close"],
  )
}

// Her ordinary bid is followed by another, so that day 2's count is the same in both worlds.
test "a carried bid only shows in the count" with scenarios {
  set_time_limit(5m)
  two_worlds.run(
    play,
    worlds => {
      (pat, ann, _) = stand_secretly(edit worlds, (0, 1))
      close_and_reclaim(pat)
      pat.send(reporting(pat, 1, [(1_000, 0)]))
      if ann.send(Server.bids.mine()).bid is none { bid(ann, 2, 100, 1) }
    },
    except: ["POST /_calls/rounds/close"],
  )
}

// She stops it in one world, and in the other it ends for a dirty list.
test "nobody else can tell that a standing bid was stopped, or why it ended" with scenarios {
  set_time_limit(5m)
  two_worlds.run(play, worlds => {
    (pat, ann, bo) = (started(), funded("ann", 1_000), funded("bo", 1_000))
    _ = ann.send(placing(1, anns_order(1)))
    probe(pat, bo)
    close_and_reclaim(pat)
    _ = worlds.secretly(
      owner: ann,
      outsiders: [pat, bo, anonymous()],
      () => ann.post_call(stopping(ann)),
    )
    pat.send(reporting(pat, 1, [(1_000, 21)]))
  })
}

fn play_while_bidding(scene: fn()) {
  play(() => {
    _ = started()
    scene()
  })
}

// This is called for each of two members, on one server.
fn set_up_users(name: Str) -> Customer {
  (member, signed_out, postmaster) = (funded(name, 5_000), joined("old-{name}"), signed_in("admin"))
  expect signed_out.post("/_calls/sign_out", "").status() == 204
  leaver = joined("left-{name}", :postmaster)
  leaver_id = id_of(postmaster, "left-{name}")

  bid(member, 1, 100, 7, mailing: "{name} news")
  member.send(withdrawing(member, 1))
  order = standing_order(2_350, 7, mailing: "{name} news")
  _ = member.send(placing(1, order))
  member.send(stopping(member))
  _ = member.send(placing(1, order))
  Customer {
    people: [member],
    staff: [copy postmaster],
    staff_only: [
      "/_calls/people/*", "/_calls/rounds/*", "/_calls/reports/*", "/_calls/credits/grant",
      "/_calls/credits/reclaim",
    ],
    refused: [(signed_out, "/_calls/account/me")],
    leavers: [(leaver, postmaster.new_call(Server.people.set_disabled(leaver_id, true)))],
  }
}
