// An invitation only stands while its sender is a postmaster who isn't disabled. Pat and Ines are
// postmasters.
import calls
import random
import tasks
import test_tabs { css }
import server/scenarios { checkpoint, kill, start, wait }
import ./account
import ./bids
import ./credits
import ./helpers/accounts {
  accepts, everyone, id_of, invite, joined, mailed_code, open_invitations, reset_code, signed_in,
}
import ./helpers/bidding { bid }
import ./helpers/reading { books, ledger_of }
import ./helpers/warm_up { funded, started }
import ./main { Lag, play }
import ./people
import ./roles { Role }

with scenarios

type Removal = disabling | demoting

fn Removal.call(self, id: Str, is_undone: Bool = false) -> calls.ExportCall<()> {
  match self {
    :disabling => Server.people.set_disabled(id, not is_undone)
    :demoting => Server.people.set_role(id, if is_undone { :postmaster } else { :member })
  }
}

test "removing a postmaster withdraws her open invitations, and restoring her brings none back" {
  play(() => {
    (pat, ines, ann) = (started(), joined("ines", :postmaster), funded("ann", 1_000))
    (spare, cy) = (invite(pat, "Spare", :postmaster), invite(pat, "Cy"))
    pat.send(Server.credits.grant([id_of(pat, "cy")], 500))
    expect accepts(invite(pat, "Bo"))
    di = invite(ines, "Di")
    bid(ann, 1, 600, 12)

    (removal, pat_id) = (each(Removal.disabling, Removal.demoting), id_of(ines, "admin"))
    for is_undone in [false, true] {
      ines.send(removal.call(pat_id, is_undone: is_undone))
      expect not accepts(spare) and not accepts(cy)
      expect everyone(ines) == "Pat, ines, ann, Bo, Di"
      expect books(ines).starts_with("pot 99000, ")
      expect ledger_of(ines) == ["Cy reclaim 500", "Cy grant 500", "ann grant 1000"]
    }

    expect signed_in("bo").send(Server.account.me()).name == "Bo" and accepts(di)
    expect ann.send(Server.bids.count()) == 1
  })
}

test "an invitation's sender is whoever last invited that address" {
  play(() => {
    (pat, ines) = (signed_in("admin"), joined("ines", :postmaster))
    (_, _) = (invite(pat, "Cy"), invite(ines, "Di"))
    (cy, di) = (invite(ines, "Cy"), invite(pat, "Di"))
    ines.send(Server.people.set_disabled(id_of(ines, "admin"), true))
    expect accepts(cy) and not accepts(di)
  })
}

test "a member's address can't be invited again, even in other capitals" {
  play(() => {
    (pat, ann) = (started(), funded("ann", 1_000))
    expect invite(pat, "Annie", :postmaster, email: "ANN@example.com") fails e
      and e.message == "That name or email address already has an account."
    me = ann.send(Server.account.me())
    expect me.name == "ann" and not me.is_postmaster and everyone(pat) == "Pat, ann"
  })
}

test "an invitation that has expired is still listed, and is withdrawn with its sender" {
  play(() => {
    (pat, _, _) = (started(), funded("ann", 1_000), joined("ines", :postmaster))
    cy = invite(pat, "Cy")
    pat.send(Server.credits.grant([id_of(pat, "cy")], 500))
    wait(24h * 8)
    ines = signed_in("ines")
    expect not accepts(cy) and open_invitations(ines) == ["Cy by Pat"]

    ines.send(Server.people.set_disabled(id_of(ines, "admin"), true))
    expect everyone(ines) == "Pat, ann, ines" and books(ines) == "pot 99000, ann 1000, ines 0"
    expect ledger_of(ines) == ["Cy reclaim 500", "Cy grant 500", "ann grant 1000"]
  })
}

test "a link for a forgotten password accepts an invitation too, and ends with it" {
  play(() => {
    (pat, ines) = (started(), joined("ines", :postmaster))
    first = invite(pat, "Cy")
    wait(15m)
    second = reset_code("cy")
    disabling = Server.people.set_disabled(id_of(ines, "admin"), true)

    if each(false, true) {
      expect accepts(second) and open_invitations(ines).is_empty()
      expect ines.send(Server.people.list()).all(it => it.invited_by is none)
      ines.send(disabling)
      expect everyone(ines) == "Pat, ines, Cy"
      expect signed_in("cy").send(Server.account.me()).name == "Cy"
    } else {
      ines.send(disabling)
      expect not accepts(first) and not accepts(second) and everyone(ines) == "Pat, ines"
    }
  })
}

test "People shows the sender of each open invitation, and of no other" with test_tabs {
  play(() => {
    (pat, ines) = (signed_in("admin"), joined("ines", :postmaster))
    (_, _, _) = (invite(pat, "Spare", :postmaster), invite(pat, "Cy"), invite(pat, "Di"))
    expect accepts(invite(pat, "Bo"))
    _ = invite(ines, "Di")
    tab = ines.open_tab("/people")
    expect tab.texts(css("td:nth-child(1)")) == ["Pat", "ines", "Spare", "Cy", "Di", "Bo"]
    expect tab.texts(css("th:nth-child(4)")) == ["Invited by"]
    expect tab.texts(css("td:nth-child(4)")) == ["", "", "Pat", "Pat", "ines", ""]
  })
}

test "nobody joins by a link that's sent or used while its sender is being removed" (
  lags: [Lag; 3],
) {
  set_time_limit(2m)
  play(() => {
    (pat, ines) = (signed_in("admin"), joined("ines", :postmaster))
    (spare, since) = (invite(pat, "Spare", :postmaster), checkpoint())
    removing = each(Removal.disabling, Removal.demoting).call(id_of(ines, "admin"))
    simulate(only: [], () => {
      worked = tasks.map_index(3, i => {
        wait(1ms * lags[i])
        match i {
          0 => ines.post_call(removing).status() == 200
          1 => accepts(spare)
          else =>
            pat.post_call(Server.people.invite("Cy", "cy@example.com", :member)).status() < 500
        }
      })

      wait(1m)
      expect worked[0] and worked[2]
      expect everyone(ines) == if worked[1] { "Pat, ines, Spare" } else { "Pat, ines" }
      expect since.outgoing_calls("MAIL cy@").is_empty()
        or not accepts(mailed_code("cy@example.com", since))
    })
  })
}

// ## Drawn comings and goings

// Someone under People. Until they accept, `sender` is who invited them and `link` is their code.
data Listed {
  role: Role,
  sender: Text? = none,
  link: Text? = none,
  is_disabled: Bool = false,
  balance: Int = 0,
}

fn Listed.may_invite(self) -> Bool {
  @sender is none and @role is :postmaster and not @is_disabled
}

test "whoever is removed or restored, an invitation stands just while its sender has" (seed: u32) {
  set_time_limit(5m)
  play(() => {
    // Pat is left alone, so that there's always a postmaster. The others go by name.
    var rng = random.new(seed), listed = Map<Text, Listed>(), links = List<(Text, Text)>()
    for name in ["ines", "jo"] {
      _ = joined(name, :postmaster)
      listed[name] = Listed { role: :postmaster }
    }

    pat = signed_in("admin")
    for _ in 0..30 {
      (name, role) = (["ines", "jo", "kit", "lu", "mo"][rng.below(5)], Role.all[rng.below(2)])
      senders = listed.keys().filter(it => listed[it].may_invite()) + ["Pat"]
      person = copy listed.get(name)
      if person is none or (person is some(it) and it.link is not none and rng.below(3) == 0) {
        sender = senders[rng.below(senders.size)]
        link = invite(if sender == "Pat" { copy pat } else { signed_in(sender) }, name, role)
        links.push((name, copy link))
        listed[name] = Listed { role, sender, link, balance: person?.balance else 0 }
      } else if edit listed.get(name) is some(it) {
        id = id_of(pat, name)
        match rng.below(4) {
          0 => {
            pat.send(Server.people.set_role(id, role))
            it.role = role
          }
          1 if not it.is_disabled => {
            pat.send(Server.credits.grant([id], 7))
            it.balance += 7
          }
          2 if it.link is some(link) => {
            expect accepts(link)
            it = Listed { ..it, sender: none, link: none }
          }
          else => {
            pat.send(Server.people.set_disabled(id, not it.is_disabled))
            it = Listed { ..it, is_disabled: not it.is_disabled, link: none }
          }
        }
      }

      standing = listed.keys().filter(it => listed[it].may_invite()) + ["Pat"]
      listed.retain((_, it) => standing.has(it.sender else "Pat"))
      if rng.below(15) == 0 {
        kill()
        start([])
      }

      expect pat.send(Server.people.list())[1..]
          .map(it => (it.name, it.role, it.invited_by))
          .sorted_by(it => it.0[..])
        == listed.map((who, it) => (who, it.role, it.sender)).sorted_by(it => it.0[..])
      expect pat.send(Server.credits.holdings()).pot
        == 100_000 - listed.values().sum(it => it.balance)
    }

    for (name, link) in links { expect accepts(link) == (listed.get(name)?.link == link) }
  })
}
