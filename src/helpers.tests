// What the scenes share, for setting up a project. A scene starts on March 1, 2027.
import calls { Edit, Seen }
import time { Date }
import extra/data_table { Query }
import server/scenarios { Checkpoint, TestClient, anonymous, last_as_reply, wait }
import ./account { joined, signed_in }
import ./history
import ./holders { Seat, Standing }
import ./imports { Counts, PastImport, Preview }
import ./modules
import ./people { invited }
import ./places
import ./reset
import ./retirement { Outcome }
import ./returning
import ./reviews { ListedReview, NewReview }
import ./roles { Role }
import ./roster
import ./state { ModuleName, Settings, Subject }
import ./stepping_down

pub data Actor { client: TestClient, id: Text }

pub fn actor(client: TestClient) -> Actor {
  Actor { client, id: client.send(Server.account.me()).id }
}

pub fn the_lead() -> Actor { actor(signed_in("lead")) }
pub fn second_lead() -> Actor { actor(invited("deputy", :lead).0) }
pub fn contributor(name: Str) -> Actor { actor(joined(name)) }

// Someone who hasn't answered their invitation, and so isn't signed in.
pub fn Actor.invite(self, name: Str, role: Role = :contributor) -> Actor {
  @client.send(Server.people.invite(name, "{name.lower_ascii()}@example.com", role))
  found = @client.send(Server.people.list()).first_where(it => it.name == name)
  Actor { client: anonymous(), id: (found else panic("not listed")).id }
}

// Follows the newest invitation that they've been mailed since then, and signs in.
pub fn accept(name: Str, since: Checkpoint) -> Actor {
  wait(20s)
  mails = since.outgoing_calls("MAIL {name.lower_ascii()}@example.com")
  link =
    copy last_as_reply(mails.filter(it => it.header("subject") == "You're invited")).body.lines()[0]
  anonymous().send(Server.reset.set_password(link.cut('#').1 else panic("no code"), "a-password"))
  actor(signed_in(name))
}

pub fn Actor.set_role(self, person: Actor, role: Role) {
  @client.send(Server.people.set_role(person.id, role))
}

// Such as "Eve: invited lead", in order of name.
pub fn Actor.accounts(self) -> List<Text> {
  everyone = @client.send(Server.people.list())
  everyone
    .map(it => "{it.name}: {if it.is_invited { "invited " } else { "" }}{it.role.name}")
    .sorted()
}

pub fn days_ago(count: Int) -> Date { time.date(Clock.now() - 24h * count) }

// Returns the id of a new module.
pub fn Actor.add_module(self, name: ModuleName, minimum: Int = 1, window_days: Int = 90) -> Text {
  @client.send(Server.modules.add(Settings { name, minimum, window_days }))
}

pub fn Actor.change_settings(self, module_id: Str, change: fn(edit Settings)) {
  saved = @client.send(Server.roster.one(module_id)).settings
  var changed = copy saved
  change(edit changed)
  _ = @client.send(Server.modules.update(module_id, Edit.of(saved, changed)))
}

// Lists people as having been maintainers for 400 days.
pub fn Actor.list_veterans(self, module_id: Str, veterans: [Actor]) {
  for veteran in veterans {
    @client.send(Server.places.appoint(module_id, veteran.id, days_ago(400)))
  }
}

pub fn Actor.appoint(self, module_id: Str, person: Actor) {
  @client.send(Server.places.appoint(module_id, person.id, none))
}

pub fn Actor.retire(self, module_id: Str, person: Actor) -> Outcome {
  @client.send(Server.retirement.retire(@seat_of(person.id, module_id)))
}

pub fn Actor.remove(self, module_id: Str, person: Actor) {
  @client.send(Server.places.remove(@seat_of(person.id, module_id)))
}

pub fn Actor.disable(self, person: Actor) {
  @client.send(Server.people.set_disabled(person.id, true))
}

pub fn Actor.enable(self, person: Actor) {
  @client.send(Server.people.set_disabled(person.id, false))
}

pub fn Actor.step_down(self, module_id: Str) -> Outcome {
  @client.send(Server.stepping_down.step_down(module_id))
}

pub fn Actor.trade_back(self, module_id: Str) {
  @client.send(Server.returning.trade_back(module_id))
}

// Logs a review that was done `age` days ago.
pub fn Actor.review(
  self,
  module_id: Str,
  age: Int,
  subject: Subject = "A change",
  link: Text? = none,
) {
  @client.send(Server.reviews.log(NewReview { module_id, subject, link, done_on: days_ago(age) }))
}

// The log's first page, which has the latest days.
pub fn Actor.logged(self) -> List<ListedReview> { @client.send(Server.reviews.list(Query {})).rows }

// A file of reviews, whose first row is on line 2.
pub fn csv_file(rows: [Text]) -> Text { "reviewer,module,day,subject,link\n{rows.join("\n")}" }

pub fn Actor.preview(self, file: Str) -> Preview { @client.send(Server.imports.preview(file)) }

pub fn Actor.import_file(self, file: Str) -> Counts { @client.send(Server.imports.save(file)) }

// The newest comes first.
pub fn Actor.past_imports(self) -> List<PastImport> { @client.send(Server.imports.list()) }

pub fn Actor.undo(self, past: PastImport) { @client.send(Server.imports.undo(past.id)) }

// The newest comes first.
pub fn Actor.history_of(self, module_id: Str) -> List<Text> {
  @client.send(Server.history.page(Text(module_id), "")).entries.map(it => copy it.sentence)
}

pub fn Actor.newest_review_id(self) -> Text {
  copy @client.send(Server.reviews.list(Query { filter: "reviewer:{@id}" })).rows[0].id
}

pub fn Actor.maintainer_names(self, module_id: Str) -> List<Text> {
  @client.send(Server.roster.one(module_id)).maintainers.map(it => copy it.name)
}

pub fn Actor.vacancies_in(self, module_id: Str) -> Int {
  @client.send(Server.roster.one(module_id)).vacancies
}

// Returns someone's place as it's shown now, even if they can't sign in to look.
pub fn Actor.seat_of(self, person_id: Str, module_id: Str) -> Seen<Seat> {
  module = @client.send(Server.roster.one(module_id))
  found = (module.maintainers + module.emeriti).first_where(it => it.seat.person_id == person_id)
  Seen.of((found else fail calls.not_found()).seat)
}

pub fn Actor.seat_in(self, module_id: Str) -> Seen<Seat> { @seat_of(@id, module_id) }

pub fn Actor.standing_in(self, module_id: Str) -> Standing { @seat_in(module_id).value.standing }
