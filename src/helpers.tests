// What the scenes share, for getting their people and setting up a project. A scene starts on
// March 1, 2027.
import calls { Edit, Seen }
import test_tabs { css }
import time { Date }
import extra/data_table { Query }
import server/scenarios {
  Checkpoint, Reply, TestClient, anonymous, as_user, becomes_true, checkpoint, last_as_reply, wait,
}
import ../share/joining { anyone_may_join }
import ./account
import ./history
import ./holders { Seat, Standing }
import ./imports { Counts, PastImport, Preview }
import ./modules
import ./people
import ./places
import ./reset
import ./retirement { Outcome }
import ./returning
import ./reviews { ListedReview, NewReview }
import ./roles { Role }
import ./roster
import ./state { ModuleName, Settings, Subject }
import ./stepping_down

// `Server.FILE.NAME(…)` makes the call that the page would. A client's `send` sends it and returns
// the result, or fails as it would on the page. `post_call` returns the whole reply.
pub data Actor { client: TestClient, id: Text }

// The settings in `play` add this one, whose name is "Project lead".
pub fn the_lead() -> Actor { signed_in("lead") }

pub fn second_lead(name: Str = "deputy") -> Actor { by_invitation(name, :lead) }

// Someone who has joined by themselves, if the app lets them.
pub fn contributor(name: Str) -> Actor {
  if not anyone_may_join { return by_invitation(name, :contributor) }
  since = checkpoint()
  _ = post_join(name, none)
  actor_from(name, post_join(name, mailed_code(name, since)))
}

// Someone who has accepted the lead's invitation.
pub fn by_invitation(name: Str, role: Role) -> Actor {
  since = checkpoint()
  the_lead().client.send(Server.people.invite(name, email_of(name), role))
  accept(name, since)
}

// Signs in afresh, as someone who already has an account.
pub fn signed_in(name: Str) -> Actor {
  actor_from(name, anonymous().post_call(Server.account.sign_in(email_of(name), "a-password")))
}

fn actor_from(name: Str, login: Reply) -> Actor {
  client = as_user(name).with_login(login)
  Actor { client, id: client.send(Server.account.me()).id }
}

pub fn email_of(name: Str) -> Text { "{name.cut(' ').0.lower_ascii()}@example.com" }

pub fn post_join(name: Str, code: Text?) -> Reply {
  anonymous().post_call(Server.account.join(name, email_of(name), "a-password", code))
}

// Returns the code in the newest mail to them, which starts with that or with a link that ends in
// it.
pub fn mailed_code(name: Str, since: Checkpoint, subject: Str? = none) -> Text {
  to_them: Text = "MAIL {email_of(name)}"
  expect becomes_true(20s, () => not since.outgoing_calls(to_them).is_empty())
  mails =
    since.outgoing_calls(to_them).filter(it => subject is none or it.header("subject") == subject)
  line = copy last_as_reply(mails).body.lines()[0]
  Text(line.cut('#').1 else line)
}

// Someone who hasn't answered their invitation, and so isn't signed in.
pub fn Actor.invite(self, name: Str, role: Role = :contributor, email: Str? = none) -> Actor {
  address = Text(email else email_of(name))
  @client.send(Server.people.invite(name, address, role))
  found = @client.send(Server.people.list()).first_where(it => it.email == address)
  Actor { client: anonymous(), id: (found else panic("not listed")).id }
}

// Follows the newest invitation that they've been mailed since then, and signs in.
pub fn accept(name: Str, since: Checkpoint) -> Actor {
  wait(20s)
  code = mailed_code(name, since, subject: "You're invited")
  anonymous().send(Server.reset.set_password(code, "a-password"))
  signed_in(name)
}

pub fn Actor.set_role(self, person: Actor, role: Role) {
  @client.send(Server.people.set_role(person.id, role))
}

// Such as "Eve: invited lead", in order of name.
pub fn Actor.accounts(self) -> List<Text> {
  everyone = @client.send(Server.people.list())
  everyone
    .map(it => "{it.name}: {if it.is_invited { "invited " } else { "" }}{it.role.name}")
    .sorted()
}

// The button that says yes to the question that's open.
pub fn yes_button(label: Str, is_destructive: Bool = false) -> Text {
  css(".confirm-buttons .{if is_destructive { "danger" } else { "primary" }}", text: label)
}

pub fn days_ago(count: Int) -> Date { time.date(Clock.now() - 24h * count) }

// Returns the id of a new module.
pub fn Actor.add_module(self, name: ModuleName, minimum: Int = 1, window_days: Int = 90) -> Text {
  @client.send(Server.modules.add(Settings { name, minimum, window_days }))
}

pub fn Actor.change_settings(self, module_id: Str, change: fn(edit Settings)) {
  saved = @client.send(Server.roster.one(module_id)).settings
  var changed = copy saved
  change(edit changed)
  _ = @client.send(Server.modules.update(module_id, Edit.of(saved, changed)))
}

pub fn Actor.archive(self, module_id: Str) {
  @client.send(Server.modules.set_archived(module_id, true))
}

pub fn Actor.restore(self, module_id: Str) {
  @client.send(Server.modules.set_archived(module_id, false))
}

// Lists people as having been maintainers for 400 days.
pub fn Actor.list_veterans(self, module_id: Str, veterans: [Actor]) {
  for veteran in veterans {
    @client.send(Server.places.appoint(module_id, veteran.id, days_ago(400)))
  }
}

pub fn Actor.appoint(self, module_id: Str, person: Actor) {
  @client.send(Server.places.appoint(module_id, person.id, none))
}

pub fn Actor.retire(self, module_id: Str, person: Actor) -> Outcome {
  @client.send(Server.retirement.retire(@seat_of(person.id, module_id)))
}

pub fn Actor.call_off(self, module_id: Str, person: Actor) {
  @client.send(Server.retirement.call_off(@seat_of(person.id, module_id)))
}

pub fn Actor.remove(self, module_id: Str, person: Actor) {
  @client.send(Server.places.remove(@seat_of(person.id, module_id)))
}

pub fn Actor.disable(self, person: Actor) {
  @client.send(Server.people.set_disabled(person.id, true))
}

pub fn Actor.enable(self, person: Actor) {
  @client.send(Server.people.set_disabled(person.id, false))
}

pub fn Actor.withdraw(self, invited: Actor) { @client.send(Server.people.withdraw(invited.id)) }

pub fn Actor.step_down(self, module_id: Str) -> Outcome {
  @client.send(Server.stepping_down.step_down(module_id))
}

pub fn Actor.trade_back(self, module_id: Str) {
  @client.send(Server.returning.trade_back(module_id))
}

// Logs a review that was done `age` days ago.
pub fn Actor.review(
  self,
  module_id: Str,
  age: Int,
  subject: Subject = "A change",
  link: Text? = none,
) {
  @client.send(Server.reviews.log(NewReview { module_id, subject, link, done_on: days_ago(age) }))
}

// The log's first page, which has the latest days.
pub fn Actor.logged(self) -> List<ListedReview> { @client.send(Server.reviews.list(Query {})).rows }

// A file of reviews, whose first row is on line 2.
pub fn csv_file(rows: [Text]) -> Text { "reviewer,module,day,subject,link\n{rows.join("\n")}" }

pub fn Actor.preview(self, file: Str) -> Preview { @client.send(Server.imports.preview(file)) }

pub fn Actor.import_file(self, file: Str) -> Counts { @client.send(Server.imports.save(file)) }

// The newest comes first.
pub fn Actor.past_imports(self) -> List<PastImport> { @client.send(Server.imports.list()) }

pub fn Actor.undo(self, past: PastImport) { @client.send(Server.imports.undo(past.id)) }

// The newest comes first.
pub fn Actor.history_of(self, module_id: Str) -> List<Text> {
  @client.send(Server.history.page(Text(module_id), "")).entries.map(it => copy it.sentence)
}

pub fn Actor.newest_review_id(self) -> Text {
  copy @client.send(Server.reviews.list(Query { filter: "reviewer:{@id}" })).rows[0].id
}

pub fn Actor.maintainer_names(self, module_id: Str) -> List<Text> {
  @client.send(Server.roster.one(module_id)).maintainers.map(it => copy it.name)
}

pub fn Actor.vacancies_in(self, module_id: Str) -> Int {
  @client.send(Server.roster.one(module_id)).vacancies
}

// Returns someone's place as it's shown now, even if they can't sign in to look.
pub fn Actor.seat_of(self, person_id: Str, module_id: Str) -> Seen<Seat> {
  module = @client.send(Server.roster.one(module_id))
  found = (module.maintainers + module.emeriti).first_where(it => it.seat.person_id == person_id)
  Seen.of((found else fail calls.not_found()).seat)
}

pub fn Actor.seat_in(self, module_id: Str) -> Seen<Seat> { @seat_of(@id, module_id) }

pub fn Actor.standing_in(self, module_id: Str) -> Standing { @seat_in(module_id).value.standing }
