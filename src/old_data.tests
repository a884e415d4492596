// Each folder in test/old_data/ is a data folder that an earlier release saved.
import calls { Seen }
import server/scenarios { TestClient, checkpoint, wait }
import ../share/terms { Bid }
import ./bids
import ./days
import ./helpers/accounts {
  accepts, everyone, id_of, invite, open_invitations, reset_code, signed_in,
}
import ./helpers/bidding { bid, ordinary_order, placing }
import ./helpers/reading { books, copy_for, inbox }
import ./helpers/warm_up { reporting }
import ./main { play_on }
import ./people
import ./rounds

with scenarios

const old_data = embed "../test/old_data/"

// Starts the server on one of those folders, and runs a scene.
fn play_on_old(folder: Str, scene: fn()) {
  files =
    old_data.filter_map(((path, bytes)) => ("data/{try path.strip_prefix("{folder}/")}", bytes))
  expect not files.is_empty()
  play_on(files.map(((path, bytes)) => (path[..], bytes)), scene)
}

// A scene can't check a password that the real server hashed.
fn with_new_password(name: Str) -> TestClient {
  expect accepts(reset_code(name))
  signed_in(name)
}

// ## Shared names and an oversized bid

// Day 1 has room for 1,000, and two members named Ann have 1,000 credits each. The second has the
// only bid.
const oversized = Bid { mailing: "News", messages: 1_100, price: 50 }

test "shared names and an oversized bid still open, and the bid is priced as before" {
  play_on_old("bidding", () => {
    (pat, ann) = (with_new_password("admin"), with_new_password("ann2"))
    expect everyone(pat) == "Pat, Ann, Ann"
    _ = invite(pat, "Cy")
    pat.send(Server.rounds.close(1))
    expect ann.send(Server.days.one(1)).placings.map(it => (it.awarded, it.paid)) == [(1_000, 500)]
    expect books(pat) == "pot 98500, Pat 0, Ann 1000, Ann 450+50, Cy 0"
  })
}

test "an oversized bid can be saved as it is, withdrawn or made to fit, but not otherwise changed" {
  play_on_old("bidding", () => {
    (ann, was) = (with_new_password("ann2"), ordinary_order(1_100, 50))
    expect ann.send(placing(1, was, was: was)) == was
    expect ann.send(placing(1, ordinary_order(1_100, 49), was: was)) fails e
      and e.message == "Day 1 has room for only 1,000 messages."
    fitting: Bid? = each(none, some(Bid { ..oversized, messages: 1_000 }))
    if fitting is none {
      ann.send(Server.bids.withdraw(1, Seen.of(oversized)))
    } else {
      _ = ann.send(placing(1, ordinary_order(1_000, 50), was: was))
    }

    expect ann.send(Server.bids.mine()).bid == fitting
  })
}

test "a bid that an earlier release saved is an ordinary one" {
  play_on_old("bidding", () => {
    (pat, ann) = (with_new_password("admin"), with_new_password("ann2"))
    mine = ann.send(Server.bids.mine())
    expect mine.bid == oversized and mine.standing is none
    pat.send(Server.rounds.close(1))
    pat.send(reporting(pat, 1, [(1_000, 0)]))
    expect pat.send(Server.bids.count()) == 0 and ann.send(Server.bids.mine()).ending is none
  })
}

// ## A round that was closed before winners were mailed

// Ann has won 600 on day 1, Bo 400 and Cy none.
const cys_mail = """
  Day 2: you won room for 300 messages
  Hello cy,

  You won room on day 2 for “News”.

  Messages won: 300
  Price per 100: 1 credit
  You paid: 3 credits
  Deposit held: 15 credits
  Bounces allowed, if you send them all: 6
  A list is dirty if over 2% of what's actually sent bounces.

  See day 2: https://app.example/ramp/2
  """

test "a round that an earlier release closed sends nothing, and the next one does" {
  play_on_old("closed", () => {
    wait(1h)
    expect scenarios.Checkpoint {}.outgoing_calls("MAIL").is_empty()
    (pat, cy) = (with_new_password("admin"), with_new_password("cy"))
    expect books(pat) == "pot 97080, Pat 0, ann 922+30, bo 948+20, cy 1000"

    since = checkpoint()
    pat.send(reporting(pat, 1, [(600, 0), (400, 0)]))
    bid(cy, 2, 300, 3)
    pat.send(Server.rounds.close(2))
    wait(1h)
    expect since.outgoing_calls("MAIL").size == 2
    expect inbox("cy", since) == [cys_mail] and inbox("admin", since) == [copy_for("cy", cys_mail)]
  })
}

// ## An invitation from before senders were saved

// Pat and Ines are postmasters. Pat has invited Cy, whose link has this code, and granted her 500.
const cys_code = "d6199d74cd017905508be472af42e72n"

test "an invitation that an earlier release saved has no sender, and stands" {
  play_on_old("invited", () => {
    ines = with_new_password("ines")
    ines.send(Server.people.set_disabled(id_of(ines, "admin"), true))
    expect open_invitations(ines) == ["Cy by nobody"] and accepts(cys_code)
  })
}

test "it has a sender once its address is invited again" {
  play_on_old("invited", () => {
    ines = with_new_password("ines")
    _ = invite(ines, "Cy")
    expect open_invitations(ines) == ["Cy by ines"]
  })
}
