// test/old_data/ was saved by a release that allowed shared names and oversized bids. Day 1 has
// room for 1,000, and two members named Ann have 1,000 credits each. The second has the only bid.
import calls { Seen }
import server/scenarios { TestClient, anonymous, checkpoint }
import ../share/terms { Bid }
import ./account { mailed_code, signed_in }
import ./bids { placing }
import ./credits { books }
import ./days
import ./main { play_on }
import ./names { everyone, invite }
import ./reports { reporting }
import ./reset
import ./rounds

with scenarios

const state_0: [u8] = embed "../test/old_data/state.0"
const state_1: [u8] = embed "../test/old_data/state.1"
const state_end: [u8] = embed "../test/old_data/state.end"

const oversized = Bid { mailing: "News", messages: 1_100, price: 50 }

// Hands the scene the postmaster, and the Ann who has bid.
fn play_on_old_data(scene: fn(TestClient, TestClient)) {
  play_on(
    [("data/state.0", state_0), ("data/state.1", state_1), ("data/state.end", state_end)],
    () => { scene(with_new_password("admin"), with_new_password("ann2")) },
  )
}

// A scene can't check a password that the real server hashed.
fn with_new_password(name: Str) -> TestClient {
  since = checkpoint()
  anonymous().send(Server.reset.send_link("{name}@example.com"))
  anonymous().send(Server.reset.set_password(mailed_code(name, since), "a-password"))
  signed_in(name)
}

test "shared names and an oversized bid still open, and the bid is priced as before" {
  play_on_old_data((pat, ann) => {
    expect everyone(pat) == "Pat, Ann, Ann"
    expect invite(pat, "Cy", "cy@example.com") == "invited"
    pat.send(Server.rounds.close(1))
    expect ann.send(Server.days.one(1)).placings.map(it => (it.awarded, it.paid)) == [(1_000, 500)]
    expect books(pat) == "pot 98500, Pat 0, Ann 1000, Ann 450+50, Cy 0"
  })
}

test "an oversized bid can be saved as it is, withdrawn or made to fit, but not otherwise changed" {
  play_on_old_data((_, ann) => {
    expect ann.send(placing(1, oversized, oversized))?.as_ordinary() == oversized
    cheaper = Bid { ..oversized, price: 49 }
    expect ann.send(placing(1, oversized, cheaper)) fails e
      and e.message == "Day 1 has room for only 1,000 messages."
    fitting: Bid? = each(none, some(Bid { ..oversized, messages: 1_000 }))
    if fitting is none {
      ann.send(Server.bids.withdraw(1, Seen.of(oversized)))
    } else {
      _ = ann.send(placing(1, oversized, fitting))
    }

    expect ann.send(Server.bids.mine()).bid == fitting
  })
}

test "a bid that an earlier release saved is an ordinary one" {
  play_on_old_data((pat, ann) => {
    mine = ann.send(Server.bids.mine())
    expect mine.bid == oversized and mine.standing is none
    pat.send(Server.rounds.close(1))
    pat.send(reporting(pat, 1, [(1_000, 0)]))
    expect pat.send(Server.bids.count()) == 0 and ann.send(Server.bids.mine()).ending is none
  })
}
