import test_tabs { css }
import server/scenarios { becomes_true }
import ./helpers/accounts { id_of, invite, joined, signed_in }
import ./helpers/bidding { bid }
import ./helpers/forcing { move }
import ./helpers/reading { books }
import ./helpers/warm_up { funded, started, with_two_senders }
import ./main { play }
import ./people

with scenarios

test "every credit starts in the common pot" with test_tabs {
  play(() => {
    tab = joined("ann").open_tab("/credits")
    expect tab.texts(css(".stats dd")) == ["100,000", "0", "0", "100,000"]
    expect tab.texts(css(".holders td")) == ["Pat", "0", "0", "ann", "0", "0"]
  })
}

test "a grant reaches each member once, or nobody if the pot is too small" {
  play(() => {
    (pat, ann, _) = (signed_in("admin"), joined("ann"), joined("bo"))
    (ann_id, bo_id) = (id_of(pat, "ann"), id_of(pat, "bo"))
    pat.send(Server.credits.grant([ann_id, bo_id, ann_id], 30_000))
    expect pat.send(Server.credits.grant([ann_id, bo_id], 20_001)) fails e
      and e.message == "The pot holds only 40,000 credits."
    expect pat.send(Server.credits.grant([ann_id, "nobody"], 1)) fails e
      and e.message == "Someone that you chose is no longer a member."
    expect ann.send(Server.credits.grant([ann_id], 1)) fails e and e.kind is :forbidden
    expect books(ann) == "pot 40000, Pat 0, ann 30000, bo 30000"
  })
}

test "a member can give back what they have, and no more" {
  play(() => {
    ann = funded("ann", 100)
    ann.send(Server.credits.give_back(40))
    expect ann.send(Server.credits.give_back(61)) fails e
      and e.message == "You can spare only 60 credits."
    expect books(ann) == "pot 99940, Pat 0, ann 60"
  })
}

test "credits are only taken back from someone who has left" with test_tabs {
  play(() => {
    (pat, _) = (signed_in("admin"), funded("ann", 100))
    ann_id = id_of(pat, "ann")
    expect pat.send(Server.credits.reclaim(ann_id)) fails e and e.kind is :invalid
    pat.send(Server.people.set_disabled(ann_id, true))
    expect pat.send(Server.credits.grant([ann_id], 1)) fails e and e.kind is :invalid
    expect books(pat) == "pot 99900, Pat 0, ann 100"
    tab = pat.open_tab("/credits")
    tab.click("Return ann's credits")
    tab.click("Return")
    expect books(pat) == "pot 100000, Pat 0"
  })
}

test "withdrawing an invitation returns its credits to the pot, even while bids are sealed" {
  play(() => {
    pat = started()
    bid(funded("bo", 10), 1, 100, 1)
    _ = invite(pat, "ann")
    pat.send(Server.credits.grant([id_of(pat, "ann")], 100))
    pat.send(Server.people.withdraw(id_of(pat, "ann")))
    expect books(pat) == "pot 99990, Pat 0, bo 10"
  })
}

test "once an invitation is withdrawn, credits can't be granted to its person or taken back" {
  play(() => {
    pat = signed_in("admin")
    _ = invite(pat, "ann")
    ann_id = id_of(pat, "ann")
    pat.send(Server.people.withdraw(ann_id))
    expect pat.send(Server.credits.grant([ann_id], 1)) fails e
      and e.message == "Someone that you chose is no longer a member."
    expect pat.send(Server.credits.reclaim(ann_id)) fails e
      and e.message == "Credits can only be taken back from someone who has been disabled."
  })
}

test "the postmaster grants credits, a member gives some back, and both see it" with test_tabs {
  play(() => {
    (ann, pat) = (joined("ann").open_tab("/credits"), signed_in("admin").open_tab("/credits"))
    pat.click("Grant credits")
    pat.type("Credits for each", "1500")
    pat.click("Grant")
    expect pat.is_visible("Choose at least one member.")
    pat.click("Choose everyone")
    pat.click("Grant")

    expect not ann.is_visible("Grant credits")
    ann.click("Give back")
    ann.type("Credits to give", "200")
    ann.click("Give")
    expect ann.texts(css(".stats dd")) == ["97,200", "2,800", "0", "100,000"]
    expect ann.texts(css(".holders td")) == ["Pat", "1,500", "0", "ann", "1,300", "0"]
    expect becomes_true(15s, () => pat.is_visible("97,200"))
    expect pat.texts(css(".ledger td:nth-child(1)")) == ["ann", "ann", "Pat"]
    expect pat.texts(css(".ledger td:nth-child(3)")) == ["−200", "+1,500", "+1,500"]
    pat.visit("/credits?search=ann+granted")
    expect pat.texts(css(".ledger td:nth-child(2)")) == ["Granted from the pot"]
  })
}

test "deposits are shown apart from balances, and count toward the total" with test_tabs {
  play(() => {
    tab = with_two_senders().cy.open_tab("/credits")
    expect tab.texts(css(".stats dd")) == ["97,080", "2,870", "50", "100,000"]
    expect tab.texts(css(".holders td:nth-child(3)")) == ["0", "20", "30", "0"]
  })
}

// The query reads the wallets and then the accounts, and a change can be saved between the two.
test "the total is whole even if an invitation is withdrawn while the holdings are being read" {
  var db = State {}
  db.names.put("ann", "Ann")
  move(edit db, "ann", :grant, 7)
  Holdings { pot, holders } = holdings_of(db, [])
  expect pot + holders.sum(holder => holder.balance + holder.deposit) == 100_000
}
