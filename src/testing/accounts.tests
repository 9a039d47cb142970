// The people in a scene. `Server.FILE.NAME(…)` makes the call that the page would. A client's
// `send` sends it and returns the result, or fails as it would on the page. `post_call` returns the
// whole reply.
import calls { Edit }
import test_tabs { BrowserTab }
import server/scenarios {
  Checkpoint, Reply, TestClient, anonymous, as_user, becomes_true, checkpoint, last_as_reply,
}
import ../../share/inputs { Name }
import ../../share/joining { anyone_may_join }
import ../account
import ../people
import ../reset
import ../roles { Role }

// ## Getting a client

// The settings in `play` add an instructor, who is `signed_in("instructor")`.
pub fn signed_in(name: Str) -> TestClient { signed_in_at("{name}@example.com", name) }

fn signed_in_at(email: Str, name: Str) -> TestClient {
  signing_in = Server.account.sign_in(email, "a-password")
  as_user(name).with_login(anonymous().post_call(signing_in))
}

// Returns a learner who has made their own account.
pub fn joined(name: Str) -> TestClient {
  if not anyone_may_join { return invited(name) }
  since = checkpoint()
  _ = post_join(name, none)
  as_user(name).with_login(post_join(name, mailed_code(name, since)))
}

pub fn post_join(name: Str, code: Text?) -> Reply {
  anonymous().post_call(Server.account.join(name, address_of(name), "a-password", code))
}

// Returns someone who has accepted the instructor's invitation.
pub fn invited(name: Str, role: Role = :learner) -> TestClient {
  invited_at(address_of(name), name, role)
}

pub fn invited_at(email: Str, name: Str, role: Role = :learner) -> TestClient {
  (instructor, since) = (signed_in("instructor"), checkpoint())
  instructor.send(Server.people.invite(name, email, role))
  anonymous().send(Server.reset.set_password(code_mailed_to(email, since), "a-password"))
  signed_in_at(email, name)
}

pub fn assistant(name: Str) -> TestClient { invited(name, :assistant) }

// ## Their accounts

pub fn id_of(client: TestClient) -> Text { client.send(Server.account.me()).id }

// Invites someone who doesn't accept. They have no client, so this returns their id.
pub fn leave_invited(name: Str, role: Role) -> Text {
  (instructor, email) = (signed_in("instructor"), address_of(name))
  instructor.send(Server.people.invite(name, email, role))
  instructor.send(Server.people.list()).first_where(it => it.email == email)?.id
    else panic("they aren't listed")
}

pub fn take_name(client: TestClient, name: Name) {
  was = client.send(Server.account.own_name())
  expect client.send(Server.account.rename(Edit.of(was, name))) == name
}

pub fn change_role(id: Str, role: Role) {
  signed_in("instructor").send(Server.people.set_role(id, role))
}

// ## Their mail

fn address_of(name: Str) -> Text { "{name.lower_ascii()}@example.com" }

pub fn mailed_code(name: Str, since: Checkpoint) -> Text { code_mailed_to(address_of(name), since) }

// Returns the code in the newest mail to them, which starts with that or with a link that ends in
// it.
fn code_mailed_to(email: Str, since: Checkpoint) -> Text {
  to_them: Text = "MAIL {email}"
  expect becomes_true(20s, () => not since.outgoing_calls(to_them).is_empty())
  line = copy last_as_reply(since.outgoing_calls(to_them)).body.lines()[0]
  Text(line.cut('#').1 else line)
}

// ## Through the page

pub fn join_by_form(tab: BrowserTab, name: Str) {
  if not anyone_may_join {
    _ = invited(name)
    return sign_in_by_form(tab, name, "a-password")
  }

  tab.click("Create an account")
  tab.type("Email", "{name}@example.com")
  tab.type("Name", name)
  tab.type("Password", "a-password")
  since = checkpoint()
  tab.click("Join")
  tab.type("Code", mailed_code(name, since))
  tab.click("Join")
}

pub fn sign_in_by_form(tab: BrowserTab, name: Str, password: Str) {
  tab.type("Email", "{name}@example.com")
  tab.type("Password", password)
  tab.click("Sign in")
}
