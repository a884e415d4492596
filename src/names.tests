// No invitation gives two people the same name, or changes one that's in the ledger.
import random
import tasks
import test_tabs
import server/scenarios { checkpoint, start, wait }
import ./account
import ./credits
import ./helpers/accounts { accepts, everyone, id_of, invite, joined, signed_in }
import ./helpers/reading { books, ledger_of }
import ./main { Lag, play }
import ./people

with scenarios

const taken = "Someone already has that name. Add something to tell them apart."

test "a member's name is refused in any case or spacing, even once they're disabled" {
  play(() => {
    (pat, since) = (signed_in("admin"), checkpoint())
    expect accepts(invite(pat, "Ann Lee", email: "ann@example.com"))
    for is_disabled in [false, true] {
      pat.send(Server.people.set_disabled(id_of(pat, "ann"), is_disabled))
      before = pat.send(Server.people.list())
      expect invite(pat, " ann  LEE ", email: "lee@example.com") fails e and e.message == taken
      expect pat.send(Server.people.list()) == before
    }

    _ = invite(pat, "Ann Lee (Oakhost)", email: "oak@example.com")
    wait(1m)
    expect since.outgoing_calls("MAIL oak@example.com").size == 1
    expect since.outgoing_calls("MAIL lee@example.com").is_empty()
  })
}

test "an invitation holds its name for its own address, until it's withdrawn" {
  play(() => {
    (pat, _) = (signed_in("admin"), joined("bo"))
    expect invite(pat, "Cy") != invite(pat, "Cy")
    expect invite(pat, "Cy", email: "cy@example.org") fails e and e.message == taken
    expect invite(pat, "Bo", email: "cy@example.com") fails e and e.message == taken
    expect everyone(pat) == "Pat, bo, Cy"
    pat.send(Server.people.withdraw(id_of(pat, "cy")))
    _ = invite(pat, "Cy", email: "cy@example.org")
  })
}

test "of two postmasters who invite the same name at once, only one succeeds" (lags: [Lag; 2]) {
  set_time_limit(2m)
  play(() => {
    postmasters = [signed_in("admin"), joined("ann", :postmaster)]
    simulate(only: [], () => {
      replies = tasks.map_index(2, i => {
        wait(1ms * lags[i])
        postmasters[i].post_call(Server.people.invite("Di", "di{i}@example.com", :member))
      })

      expect replies.count(it => it.status() == 200) == 1 and replies.any(it => it.contains(taken))
      expect everyone(postmasters[0]) == "Pat, ann, Di"
    })
  })
}

test "inviting someone again under another's name doesn't end their link" {
  play(() => {
    pat = signed_in("admin")
    code = invite(pat, "Cy")
    expect invite(pat, "Pat", email: "cy@example.com") fails e and e.message == taken
    expect accepts(code) and signed_in("cy").send(Server.account.me()).name == "Cy"
  })
}

test "ADMIN_NAME may be someone else's, who keeps it when they're invited again" {
  play(() => {
    _ = invite(signed_in("admin"), "Cy")
    start(["ADMIN_NAME=Cy", "ADMIN_EMAIL=second@example.com"])
    second = signed_in("second")
    _ = invite(second, "Cy", email: "CY@example.com")
    expect invite(second, "Cy", email: "third@example.com") fails e and e.message == taken
    expect everyone(second) == "Pat, Cy, Cy"
  })
}

test "an ADMIN_NAME that can't be a name doesn't stop the server, or its new postmaster" {
  play(() => {
    start(["ADMIN_NAME={each("", "  ", "x".repeat(101))}", "ADMIN_EMAIL=second@example.com"])
    expect everyone(signed_in("second")) == "Pat, Postmaster"
  })
}

test "the form explains a name that's taken, and what was typed stays" with test_tabs {
  play(() => {
    tab = signed_in("admin").open_tab("/people")
    tab.type("Their name", "pat")
    tab.type("Their email", "pat@example.org")
    tab.click("Invite")
    expect tab.is_visible(taken) and tab.value("Their email") == "pat@example.org"
    tab.type("Their name", "Pat (Oakhost)")
    tab.click("Invite")
    expect tab.is_visible("Pat (Oakhost)") and not tab.is_visible(taken)
  })
}

// Each row has the spellings of one name. Some rows only look like their neighbors.
const spellings: List<List<Text>> = [
  ["Pat", " pAT"],
  ["Ann Lee", " ann  LEE ", "Ann\u{a0}Lee\u{3000}", "ANN\tLEE"],
  ["AnnLee", "Annlee"],
  ["Zoë Weiß", "ZOË  WEISS"],
  ["Zoe Weiß"],
  ["Zoe\u{308} Weiß"],
  ["Νίκος", "ΝΊΚΟΣ"],
]

// Someone under People. `row` is their name's, in `spellings`.
data Named { row: Int, name: Text, is_disabled: Bool = false }

test "whoever comes and goes, a name is refused just if someone else has it" (seed: u32) {
  set_time_limit(2m)
  play(() => {
    pat = signed_in("admin")
    var rng = random.new(seed), listed = Map<Text, Named>()  // by the start of their address
    listed["admin"] = Named { row: 0, name: "Pat" }
    for _ in 0..30 {
      (who, row) = ("guest{rng.below(4)}", rng.below(spellings.size))
      (name, person) = (spellings[row][rng.below(spellings[row].size)], copy listed.get(who))
      if person is some(it) and rng.below(4) == 0 {
        pat.send(Server.people.withdraw(id_of(pat, who)))
        _ = listed.swap_remove(who)
      } else if person is some(it) and (it.is_disabled or rng.below(4) == 0) {
        pat.send(Server.people.set_disabled(id_of(pat, who), not it.is_disabled))
        listed[who] = Named { ..it, is_disabled: not it.is_disabled }
      } else {
        email = "{who}@example.com"
        if listed.any((other, it) => other != who and it.row == row) {
          expect invite(pat, name, email: email) fails e and e.message == taken
        } else {
          _ = invite(pat, name, email: email)
          listed[who] = Named { row, name }
        }
      }

      expect pat.send(Server.people.list()).map(it => it.name).sorted()
        == listed.values().map(it => it.name).sorted()
    }
  })
}

// ## Names in the ledger

fn named_as(name: Str) -> Text {
  "The ledger already names them as {name}. Withdraw the invitation, and invite them afresh."
}

test "a name can be mended until the ledger has it, and after that takes a fresh invitation" {
  play(() => {
    pat = signed_in("admin")
    _ = invite(pat, "Dea", email: "dee@example.com")
    wait(1m)
    first = invite(pat, "Dee")
    pat.send(Server.credits.grant([id_of(pat, "dee")], 5_000))

    since = checkpoint()
    for name in ["Eve", "DEE", "Dee ", "Pat"] {
      expect invite(pat, name, email: "dee@example.com") fails e and e.message == named_as("Dee")
    }

    wait(1m)
    expect since.outgoing_calls("MAIL").is_empty() and ledger_of(pat) == ["Dee grant 5000"]
    if each(false, true) {
      expect accepts(first)
      return
    }

    expect invite(pat, "Dee") != first
    pat.send(Server.people.withdraw(id_of(pat, "dee")))
    _ = invite(pat, "Eve", email: "dee@example.com")
    expect books(pat) == "pot 100000, Pat 0, Eve 0"
    expect ledger_of(pat) == ["Dee reclaim 5000", "Dee grant 5000"]
  })
}

test "the form says what the ledger names them" with test_tabs {
  play(() => {
    pat = signed_in("admin")
    _ = invite(pat, "Dee")
    pat.send(Server.credits.grant([id_of(pat, "dee")], 1))
    tab = pat.open_tab("/people")
    tab.type("Their name", "Eve")
    tab.type("Their email", "DEE@example.com")
    tab.click("Invite")
    expect tab.is_visible(named_as("Dee")) and tab.value("Their name") == "Eve"
  })
}

test "whatever is done to people, each line of the ledger shows what it first showed" (seed: u32) {
  set_time_limit(2m)
  play(() => {
    pat = signed_in("admin")
    var rng = random.new(seed), shown = List<Text>()
    for _ in 0..40 {
      email = "guest{rng.below(2)}@example.com"
      person = pat.send(Server.people.list()).first_where(it => it.email == email)
      id = person?.id else "nobody"
      name = ["Dee", "DEE", "Eve", "Flo"][rng.below(4)]
      reply = match rng.below(9) {
        0 | 1 => pat.post_call(Server.credits.grant([id], 5))
        2 | 3 => pat.post_call(Server.people.set_disabled(id, person?.is_disabled == false))
        4 => pat.post_call(Server.credits.reclaim(id))
        5 => pat.post_call(Server.people.withdraw(id))
        else => pat.post_call(Server.people.invite(name, email, :member))
      }

      lines = ledger_of(pat)
      expect reply.status() < 500 and lines.reversed()[..shown.size] == shown
      shown = lines.reversed()
    }
  })
}
