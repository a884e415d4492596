import calls { Edit, Seen }
import server/access_test { Customer }
import server/scenarios { anonymous }
import server/two_worlds
import ../share/terms { Bid }
import ./account { joined, signed_in }
import ./bids { bidding }
import ./credits { funded }
import ./main { play }
import ./people { id_of, invited }
import ./reports
import ./rounds { started }

// This finds each export by itself, and fails if a member can see or change what's another's, or
// use what's only for a postmaster. What the whole cooperative is meant to see is listed here.
test "each route keeps users apart" with scenarios {
  set_time_limit(5m)
  access_test.run(play_while_bidding, set_up_users, [
    :shared("/_calls/account/join"),
    :shared("/_calls/reset/*"),
    :shared("/_calls/bids/count"),
    :shared("/_calls/credits/holdings"),
    :shared("/_calls/days/*"),
    :shared("/_calls/ramp/so_far"),
    :shared("/_calls/statement/lines"),
  ])
}

// The test above lets a `:shared` route send anything. The next two play a scene twice, changing
// only a secret, and fail if any route then sends an outsider something different.
test "only a postmaster can tell what a member's email address is" with scenarios {
  set_time_limit(5m)
  two_worlds.run(play, worlds => {
    (admin, (bo, _)) = (signed_in("admin"), invited("bo"))
    _ = worlds.secretly_either(
      owner: admin,
      outsiders: [bo, anonymous()],
      () => admin.post_call(Server.people.invite("Ann", "ann@example.com", :member)),
      () => admin.post_call(Server.people.invite("Ann", "amy@example.com", :member)),
    )
  })
}

test "nothing that the postmaster or a rival does tells them what's in a sealed bid"
    with scenarios {
  set_time_limit(5m)
  two_worlds.run(
    play,
    worlds => {
      (pat, ann, bo) = (started(), funded("ann", 1_000), funded("bo", 1_000))
      ann_id = id_of(pat, "ann")
      all_in = Bid { mailing: "Secret sale", messages: 2_000, price: 45 }
      _ = worlds.secretly_either(
        owner: ann,
        outsiders: [pat, bo, anonymous()],
        () => ann.post_call(Server.bids.place(1, Edit<Bid?>.of(none, all_in))),
        () => ann.post_call(bidding(1, 100, 1)),
      )

      for rival in [pat, bo] {
        _ = rival.post_call(Server.credits.grant([ann_id, id_of(pat, "admin")], 500))
        placed = rival.send(bidding(1, 500, 10)) else panic("it was placed")
        rival.send(Server.bids.withdraw(1, Seen.of(placed)))
        rival.send(Server.credits.give_back(1))
        _ = rival.post_call(Server.rounds.set_goal(Edit.of(10_000, 1_000)))
        _ = rival.post_call(Server.reports.enter(1, []))
        _ = rival.post_call(Server.credits.reclaim(ann_id))
      }
    },
    except: ["POST /_calls/rounds/close"],
  )
}

fn play_while_bidding(scene: fn()) {
  play(() => {
    _ = started()
    scene()
  })
}

// This is called for each of two members, on one server.
fn set_up_users(name: Str) -> Customer {
  (member, signed_out, postmaster) = (funded(name, 5_000), joined("old-{name}"), signed_in("admin"))
  expect signed_out.post("/_calls/sign_out", "").status() == 204
  (leaver, leaver_id) = invited("left-{name}", :postmaster)

  bid = Bid { mailing: "{name} news", messages: 100, price: 7 }
  _ = member.send(Server.bids.place(1, Edit<Bid?>.of(none, bid)))
  member.send(Server.bids.withdraw(1, Seen.of(bid)))
  _ = member.send(Server.bids.place(1, Edit<Bid?>.of(none, bid)))
  Customer {
    people: [member],
    staff: [copy postmaster],
    staff_only: [
      "/_calls/people/*", "/_calls/rounds/*", "/_calls/reports/*", "/_calls/credits/grant",
      "/_calls/credits/reclaim",
    ],
    refused: [(signed_out, "/_calls/account/me")],
    leavers: [(leaver, postmaster.new_call(Server.people.set_disabled(leaver_id, true)))],
  }
}
