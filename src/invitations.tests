// An invitation only stands while its sender is a postmaster who isn't disabled. Pat and Ines are
// postmasters.
import calls
import test_tabs { css }
import extra/data_table { Query }
import server/scenarios { TestClient, anonymous, checkpoint }
import ./account { mailed_code, signed_in }
import ./bids { bid }
import ./credits { books, funded }
import ./main { play }
import ./names { everyone }
import ./people { id_of, invited }
import ./reset
import ./roles { Role }
import ./rounds { started }
import ./statement

with scenarios

// Invites them, and returns the code in their link.
pub fn link_for(sender: TestClient, name: Str, role: Role = :member) -> Text {
  since = checkpoint()
  sender.send(Server.people.invite(name, "{name.lower_ascii()}@example.com", role))
  mailed_code(name, since)
}

// Uses the link, and returns whether it worked.
pub fn accepts(code: Str) -> Bool {
  anonymous().send(Server.reset.set_password(code, "a-password")) catch e {
    expect e.code == "bad-link"
    return false
  }

  true
}

// The ledger, newest first.
pub fn ledger_of(member: TestClient) -> List<Text> {
  member.send(Server.statement.lines(Query { page_size: 100 })).rows
    .map(it => "{it.member} {it.movement.name} {it.amount}")
}

type Removal = disabling | demoting

fn Removal.call(self, id: Str, is_undone: Bool = false) -> calls.ExportCall<()> {
  match self {
    :disabling => Server.people.set_disabled(id, not is_undone)
    :demoting => Server.people.set_role(id, if is_undone { :postmaster } else { :member })
  }
}

test "removing a postmaster withdraws her open invitations, and restoring her brings none back" {
  play(() => {
    (pat, (ines, _), ann) = (started(), invited("ines", :postmaster), funded("ann", 1_000))
    (spare, cy) = (link_for(pat, "Spare", :postmaster), link_for(pat, "Cy"))
    pat.send(Server.credits.grant([id_of(pat, "cy")], 500))
    expect accepts(link_for(pat, "Bo"))
    di = link_for(ines, "Di")
    bid(ann, 1, 600, 12)

    (removal, pat_id) = (each(Removal.disabling, Removal.demoting), id_of(ines, "admin"))
    for is_undone in [false, true] {
      ines.send(removal.call(pat_id, is_undone: is_undone))
      expect not accepts(spare) and not accepts(cy)
      expect everyone(ines) == "Pat, ines, ann, Bo, Di"
      expect books(ines).starts_with("pot 99000, ")
      expect ledger_of(ines) == ["Cy reclaim 500", "Cy grant 500", "ann grant 1000"]
    }

    expect signed_in("bo").send(Server.account.me()).name == "Bo" and accepts(di)
    expect ann.send(Server.bids.count()) == 1
  })
}

test "an invitation's sender is whoever last invited that address" {
  play(() => {
    (pat, (ines, _)) = (signed_in("admin"), invited("ines", :postmaster))
    (_, _) = (link_for(pat, "Cy"), link_for(ines, "Di"))
    (cy, di) = (link_for(ines, "Cy"), link_for(pat, "Di"))
    ines.send(Server.people.set_disabled(id_of(ines, "admin"), true))
    expect accepts(cy) and not accepts(di)
  })
}

test "People shows the sender of each open invitation, and of no other" with test_tabs {
  play(() => {
    (pat, (ines, _)) = (signed_in("admin"), invited("ines", :postmaster))
    (_, _, _) = (link_for(pat, "Spare", :postmaster), link_for(pat, "Cy"), link_for(pat, "Di"))
    expect accepts(link_for(pat, "Bo"))
    _ = link_for(ines, "Di")
    tab = ines.open_tab("/people")
    expect tab.texts(css("td:nth-child(1)")) == ["Pat", "ines", "Spare", "Cy", "Di", "Bo"]
    expect tab.texts(css("th:nth-child(4)")) == ["Invited by"]
    expect tab.texts(css("td:nth-child(4)")) == ["", "", "Pat", "Pat", "ines", ""]
  })
}
