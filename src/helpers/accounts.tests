// Helpers for people and their accounts. Someone named Ann has the address ann@example.com.
//
// `Server.FILE.NAME(…)` makes the call that the page would. A client's `send` sends it and returns
// the result, or fails as it would on the page. `post_call` returns the whole reply.
import test_tabs { BrowserTab }
import server/scenarios {
  Checkpoint, TestClient, anonymous, as_user, becomes_true, checkpoint, last_as_reply,
}
import ../account
import ../people
import ../reset
import ../roles { Role }

fn address_of(name: Str) -> Text { "{name.lower_ascii()}@example.com" }

// The settings in `play` add Pat, the first postmaster, who is `signed_in("admin")`.
pub fn signed_in(name: Str) -> TestClient {
  signing_in = Server.account.sign_in(address_of(name), "a-password")
  as_user(name).with_login(anonymous().post_call(signing_in))
}

pub fn sign_in_by_form(tab: BrowserTab, name: Str, password: Str) {
  tab.type("Email", address_of(name))
  tab.type("Password", password)
  tab.click("Sign in")
}

// ## Invitations

// Returns the code in the link that's mailed to them, or fails if the invitation is refused.
pub fn invite(sender: TestClient, name: Str, role: Role = :member, email: Str? = none) -> Text {
  (address, since) = (Text(email else address_of(name)), checkpoint())
  sender.send(Server.people.invite(name, address, role))
  mailed_code(address, since)
}

// Uses a link to choose a password, and returns whether it worked.
pub fn accepts(code: Str) -> Bool {
  anonymous().send(Server.reset.set_password(code, "a-password")) catch e {
    expect e.code == "bad-link"
    return false
  }

  true
}

// Returns someone new, who has accepted Pat's invitation and signed in.
pub fn joined(name: Str, role: Role = :member) -> TestClient {
  expect accepts(invite(signed_in("admin"), name, role))
  signed_in(name)
}

// Asks for a link as "Forgot your password?" does, and returns its code.
pub fn reset_code(name: Str) -> Text {
  since = checkpoint()
  anonymous().send(Server.reset.send_link(address_of(name)))
  mailed_code(address_of(name), since)
}

// The code in the newest mail to this address, whose first line is a link that ends in it.
pub fn mailed_code(address: Str, since: Checkpoint) -> Text {
  to_them: Text = "MAIL {address.lower_ascii()}"
  expect becomes_true(20s, () => not since.outgoing_calls(to_them).is_empty())
  link = copy last_as_reply(since.outgoing_calls(to_them)).body.lines()[0]
  Text(link.cut('#').1 else panic("it has no link"))
}

// ## The list of people

pub fn id_of(postmaster: TestClient, name: Str) -> Text {
  listed = postmaster.send(Server.people.list())
  copy (listed.first_where(it => it.email == address_of(name)) else panic("not listed")).id
}

pub fn everyone(postmaster: TestClient) -> Text {
  postmaster.send(Server.people.list()).map(person => person.name).join(", ")
}

pub fn open_invitations(postmaster: TestClient) -> List<Text> {
  postmaster.send(Server.people.list())
    .filter(it => it.is_invited)
    .map(it => "{it.name} by {it.invited_by else "nobody"}")
}
