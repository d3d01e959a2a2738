// What the server saves, and the rules that every change has to follow.
import time { Date }
import unicode
import server/members
import server/saved_state
import server/store
import ./roles { Role }
import ./rules
import ./spelling

// A form shows the message that follows each `where`.
pub type UserName = Text
  where not it.is_blank() and it.char_count() <= 100, "Enter a name of up to 100 characters."

pub type ModuleName = Text
  where not it.is_blank() and it.char_count() <= 60, "Enter a name of up to 60 characters."

pub type Summary = Text where it.char_count() <= 200, "Keep this to 200 characters."
pub type Minimum = Int where 1 <= it <= 20, "Choose a number from 1 to 20."
pub type WindowDays = Int where 7 <= it <= 730, "Choose from 7 to 730 days."

pub type Subject = Text
  where not it.is_blank() and it.char_count() <= 200,
    "Say what you reviewed, in up to 200 characters."

pub type Link = Text
  where it.size <= 2_000 and (it.starts_with("https://") or it.starts_with("http://")),
    "Enter a web address that starts with https://."

pub data Settings {
  name: ModuleName,
  summary: Summary = "",
  minimum: Minimum = 2,
  window_days: WindowDays = 90,  // How long a review counts as recent.
}

pub data Module { settings: Settings, is_archived: Bool = false }

pub data ModuleIndexes { name: store.Index<Text> }

pub ModuleIndexes is store.Indexes<Text, Module> {
  fn add_keys(edit self, _id: Text, module: Module) {
    @name.add_unique(unicode.name_key(module.settings.name))
  }
}

// Someone who is `retiring` is still a maintainer, since the module can't spare them yet.
pub type Status = serving | retiring(asked_at: Moment) | emeritus(retired_at: Moment)

// Someone's own choice to retire. It has the last review that they'd logged in the module by then,
// since ids keep their order even if the clock stands still or is set back.
pub data StepDown { last_review_id: Text? }

// One person's place in one module. `seated_on` is `since`, or else the day that they last
// returned. `step_down` lasts until they return.
pub data Place {
  since: Date,
  seated_on: Date,
  status: Status = :serving,
  step_down: StepDown? = none,
}

// The module's id, and then the person's.
pub type PlaceKey = (Text, Text)

pub data PlaceIndexes { maintained_module: store.Index<Text>, blocking_module: store.Index<Text> }

pub PlaceIndexes is store.Indexes<PlaceKey, Place> {
  fn add_keys(edit self, ids: PlaceKey, place: Place) {
    if place.status is not :emeritus(_) { @maintained_module.add(ids.0) }
    if place.status is :retiring(_) { @blocking_module.add(ids.0) }
  }
}

pub data Review {
  module_id: Text,
  reviewer_id: Text,
  subject: Subject,
  link: Link? = none,
  done_on: Date,
  logged_at: Moment,
  is_relied_on: Bool = false,  // It earned a return, or called off a retirement.
  import_id: Text? = none,     // This is none if its reviewer logged it.
}

// One file of reviews that a lead has saved. `added` is how many were new.
pub data Import { lead_id: Text, at: Moment, added: Int, is_undone: Bool = false }

pub data ReviewIndexes {
  day: store.Index<Date>,
  module: store.Index<Text>,
  place: store.Index<PlaceKey>,
  import_id: store.Index<Text>,
}

pub ReviewIndexes is store.Indexes<Text, Review> {
  fn add_keys(edit self, _id: Text, review: Review) {
    @day.add(review.done_on)
    @module.add(review.module_id)
    @place.add((review.module_id, review.reviewer_id))
    if review.import_id is some(id) { @import_id.add(id) }
  }
}

pub type Reviews = store.Table<Text, Review, store.InMemory, ReviewIndexes>

// What happened to someone's place. They're `relieved` when a blocked retirement goes through
// because the module can spare them, and `closed_out` when it does because their account is closed.
pub type Move =
  | appointed
  | removed
  | retired
  | blocked
  | relieved
  | called_off
  | active_again
  | returned
  | stepped_down
  | step_down_blocked
  | closed_out

pub table Move.makes_emeritus(self) -> Bool {
  :retired or :relieved or :stepped_down or :closed_out          => true
  :appointed or :removed or :returned                            => false
  :blocked or :step_down_blocked or :called_off or :active_again => false
}

pub type Happening =
  | added
  | archived
  | restored
  | minimum_set(Int)
  | window_set(Int)
  | moved(person_id: Text, move: Move)
  | imported(reviews: Int)
  | import_undone(reviews: Int)

pub data Event { module_id: Text, actor_id: Text, at: Moment, what: Happening }

pub data EventIndexes { module: store.Index<Text> }

pub EventIndexes is store.Indexes<Text, Event> {
  fn add_keys(edit self, _id: Text, event: Event) { @module.add(event.module_id) }
}

// Why someone can no longer sign in.
pub type Closure = disabled | withdrawn

// None of these rows is a secret from anyone who is signed in. Email addresses, which only leads
// may see, are kept apart from them by server/members.
pub type State {
  pub names: store.Table<Text, UserName> = store.Table(),  // by person id
  pub closed_accounts: store.Table<Text, Closure> = store.Table(),  // by person id
  pub modules: store.Table<Text, Module, store.InMemory, ModuleIndexes> = store.Table(),  // by id
  pub places: store.Table<PlaceKey, Place, store.InMemory, PlaceIndexes> = store.Table(),
  pub reviews: Reviews = store.Table(),                                                 // by id
  pub history: store.Table<Text, Event, store.InMemory, EventIndexes> = store.Table(),  // by id
  pub imports: store.Table<Text, Import> = store.Table(),                               // by id

  // By person id, the id of whoever last invited them as a lead, or made them one.
  pub made_lead_by: store.Table<Text, Text> = store.Table(),
}

pub State is store.Tables

pub fn State.module_name(self, id: Str) -> Text {
  @modules.get(id)?.settings.name else panic("a module is never deleted")
}

// Says whether anyone but this person goes by a name. A withdrawn invitation frees its name.
pub fn State.is_anothers_name(self, person_id: Str, name: Str) -> Bool {
  wanted = spelling.key(name)
  @names.all()
    .to_list()
    .any(
      ((id, theirs)) => id != person_id
        and spelling.key(theirs) == wanted
        and @closed_accounts.get(id) != some(:withdrawn)
    )
}

// The places that count toward a module's minimum. This goes through all of them, and uses no
// index.
pub spec fn State.counted_places(self, module_id: Text) -> SpecMap<PlaceKey, Place> {
  @places.contents().filter(
    (ids, place) => ids.0 == module_id
      and place.status is not :emeritus(_)
      and @closed_accounts.row(ids.1) is none
  )
}

// Those of them whose holders are waiting to retire.
pub spec fn State.waiting_places(self, module_id: Text) -> SpecMap<PlaceKey, Place> {
  @counted_places(module_id).filter((_, place) => place.status is :retiring(_))
}

// A module's count can only go up if someone joins it, or their account is reopened.
pub proof fn only_newcomers_add(before: State, after: State, module_id: Text) {
  about before.counted_places(module_id), after.counted_places(module_id)
  spec earlier = before.counted_places(module_id)
  spec later = after.counted_places(module_id)
  spec has_no_newcomer = every ids: PlaceKey { earlier.has(ids) or not later.has(ids) }
  claim if has_no_newcomer { later.size() <= earlier.size() }

  if has_no_newcomer {
    // Each later place is a different one of the earlier places.
    pigeonhole(later.keys(), ids => ids, earlier.keys())
  }
}

// Changing one place costs its module one maintainer at most.
pub proof fn one_leaver_costs_one(before: State, after: State, ids: PlaceKey) {
  require after.places.differs_only_at(before.places, ids)
  require identical(after.closed_accounts, before.closed_accounts)

  spec (earlier, later) = (before.counted_places(ids.0), after.counted_places(ids.0))
  claim later.size() >= earlier.size() - 1

  pigeonhole(earlier.keys(), key => key, later.keys() + [ids])
}

// Counts the module's maintainers whose accounts are open, including any who wait to retire.
pub fn State.open_count(self, module_id: Str) -> Int {
  claim result == @counted_places(module_id).size()

  unretired = @places.all_with_key(it => it.maintained_module, module_id).keys()
  counted = unretired.filter(ids => not @closed_accounts.has(ids.1))
  proof are_as_many(counted, @counted_places(module_id))
  counted.size
}

// Counts those of them who are waiting to retire.
pub fn State.waiting_count(self, module_id: Str) -> Int {
  claim result == @waiting_places(module_id).size()

  waiting = @places.all_with_key(it => it.blocking_module, module_id).keys()
  counted = waiting.filter(ids => not @closed_accounts.has(ids.1))
  proof are_as_many(counted, @waiting_places(module_id))
  counted.size
}

proof fn are_as_many(keys: [PlaceKey], places: SpecMap<PlaceKey, Place>) {
  require keys.all_distinct(ids => ids)
  require every ids: PlaceKey { keys.has(ids) == places.has(ids) }
  claim keys.size == places.size()

  pigeonhole(keys, ids => ids, places.keys())
  pigeonhole(places.keys(), ids => ids, keys)
}

// Says whether a module could lose this maintainer without ending up any shorter of its minimum.
pub fn State.can_spare(self, ids: PlaceKey, minimum: Minimum) -> Bool {
  @closed_accounts.has(ids.1) or @open_count(ids.0) > minimum
}

// Outside the archive, whoever waits to retire is in a module that can't spare them.
pub spec fn State.is_valid(self) -> Bool {
  every ids: PlaceKey { @is_blocked_if_waiting(ids) }
}

pub spec fn State.is_blocked_if_waiting(self, ids: PlaceKey) -> Bool {
  if @places.row(ids)?.status is not some(:retiring(_)) { return true }
  module = @modules.row(ids.0) else return false
  module.is_archived
    or (@closed_accounts.row(ids.1) is none
      and @counted_places(ids.0).size() <= module.settings.minimum)
}

pub proof fn new_state_is_valid() { claim State {}.is_valid() }

pub const database = saved_state.Database<State>.new()

// Users sign in with an email address that they've shown is theirs. Their session is in a cookie.
pub const store_options: saved_state.Options = saved_state.Options {
  members: members.Options {
    token_transport: :cookie,
    names: :confirmed_emails,
    top_role: Role.lead.rank(),  // This lets one lead disable another who has left.
  },
}

pub State is saved_state.Stored {
  keeps_members = true
  keeps_jobs = true
  staff_role = Role.lead.rank()

  // This runs after every change, and if a rule is broken, nothing is saved.
  fn rules(before: State, after: State, edit tx: saved_state.Tx) {
    // A new table won't compile until it's listed here, so that it isn't left without rules.
    State {
      names: _,
      closed_accounts: _,
      modules: _,
      places: _,
      reviews: _,
      history: _,
      imports: _,
      made_lead_by: _,
    } = after

    // Accounts
    rules.only_a_lead_names_others(before, after, edit tx)
    rules.nobody_takes_anothers_name(before, after, edit tx)
    rules.only_a_lead_closes_accounts(before, after, edit tx)
    rules.invited_leads_are_backed(before, after, edit tx)

    // Places
    rules.nobody_leaves_a_module_short(before, after, edit tx)
    rules.only_the_idle_are_retired(before, after, edit tx)
    rules.only_a_lead_decides_places(before, after, edit tx)
    rules.step_downs_are_chosen(before, after, edit tx)
    rules.returns_are_earned(before, after, edit tx)
    rules.places_keep_their_dates(before, after, edit tx)
    rules.retirements_are_dated(before, after, edit tx)
    rules.retirements_wait_only_if_blocked(before, after, edit tx)

    // Modules
    rules.only_a_lead_changes_modules(before, after, edit tx)
    rules.archived_rosters_stay(before, after, edit tx)
    rules.history_is_never_rewritten(before, after, edit tx)

    // Reviews
    rules.reviews_are_honest(before, after, edit tx)
    rules.reviews_stay_as_logged(before, after, edit tx)
    rules.only_a_lead_deletes_evidence(before, after, edit tx)

    // Imports
    rules.imports_are_signed(before, after, edit tx)
    rules.undos_are_exact(before, after, edit tx)

    // state.tests breaks rules on purpose, and so skips their proofs. `keeps_rule` allows for that
    // by itself, but this needs the `if`. package.stet forbids the program to skip one.
    //
    // It can't move to rules.stet, since the rules' proofs only reach each mutation through a
    // function that has a `proved require` of its own.
    if not tx.skips_proof {
      proved require if before.is_valid() { after.is_valid() }
    }
  }
}
