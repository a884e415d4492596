import test_tabs { css }
import server/scenarios { TestClient }
import ./account { joined, signed_in }
import ./main { play }
import ./people { id_of, invited }

with scenarios

// Returns a new member, whom the postmaster has granted some credits.
pub fn funded(name: Str, amount: Amount) -> TestClient {
  (member, id) = invited(name)
  signed_in("admin").send(Server.credits.grant([id], amount))
  member
}

// Describes where every credit is, as in "pot 99000, Pat 0, ann 950+50".
pub fn books(member: TestClient) -> Text {
  Holdings { pot, holders } = member.send(Server.credits.holdings())
  var text = "pot {pot}"
  for holder in holders {
    text.add(", {holder.name} {holder.balance}")
    if holder.deposit > 0 { text.add("+{holder.deposit}") }
  }

  text
}

test "every credit starts in the common pot" with test_tabs {
  play(() => {
    tab = joined("ann").open_tab("/")
    expect tab.texts(css(".stats dd")) == ["100,000", "0", "0", "100,000"]
    expect tab.texts(css(".holders td")) == ["Pat", "0", "0", "ann", "0", "0"]
  })
}

test "a grant reaches each member once, or nobody if the pot is too small" {
  play(() => {
    (pat, (ann, ann_id), (_, bo_id)) = (signed_in("admin"), invited("ann"), invited("bo"))
    pat.send(Server.credits.grant([ann_id, bo_id, ann_id], 30_000))
    expect pat.send(Server.credits.grant([ann_id, bo_id], 20_001)) fails e
      and e.message == "The pot holds only 40,000 credits."
    expect pat.send(Server.credits.grant([ann_id, "nobody"], 1)) fails e
      and e.message == "Someone that you chose is no longer a member."
    expect ann.send(Server.credits.grant([ann_id], 1)) fails e and e.kind is :forbidden
    expect books(ann) == "pot 40000, Pat 0, ann 30000, bo 30000"
  })
}

test "a member can give back what they have, and no more" {
  play(() => {
    ann = funded("ann", 100)
    ann.send(Server.credits.give_back(40))
    expect ann.send(Server.credits.give_back(61)) fails e
      and e.message == "You can spare only 60 credits."
    expect books(ann) == "pot 99940, Pat 0, ann 60"
  })
}

test "credits are only taken back from someone who has left" {
  play(() => {
    (pat, _) = (signed_in("admin"), funded("ann", 100))
    ann_id = id_of(pat, "ann")
    expect pat.send(Server.credits.reclaim(ann_id)) fails e and e.kind is :invalid
    pat.send(Server.people.set_disabled(ann_id, true))
    expect pat.send(Server.credits.grant([ann_id], 1)) fails e and e.kind is :invalid
    expect books(pat) == "pot 99900, Pat 0, ann 100"
    pat.send(Server.credits.reclaim(ann_id))
    expect books(pat) == "pot 100000, Pat 0"
  })
}

test "withdrawing an invitation returns its credits to the pot" {
  play(() => {
    pat = signed_in("admin")
    pat.send(Server.people.invite("ann", "ann@example.com", :member))
    pat.send(Server.credits.grant([id_of(pat, "ann")], 100))
    pat.send(Server.people.withdraw(id_of(pat, "ann")))
    expect books(pat) == "pot 100000, Pat 0"
  })
}
