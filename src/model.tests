// Plays long random stories against the server, and against a plain model of NOTES.md that shares
// no code with it. After each step, both modules have to look the same in the two.
import random
import server/scenarios { wait }
import ./helpers { Actor, contributor, csv_file, days_ago, signed_in, the_lead }
import ./imports
import ./main { play }
import ./roster { Roster }

const first_window = 7
const names: [Str] = ["Ann", "Bo", "Cy", "Di"]

type Step =
  | list_veteran
  | appoint
  | remove
  | retire
  | call_off
  | step_down
  | review(age: Int)
  | import_reviews(age: Int)
  | undo_import
  | trade_back
  | set_minimum(Int)
  | set_window(Int)
  | set_disabled(Bool)
  | set_archived(Bool)

// A review `is_new` while it earns a return. `batch` is its import's position, counting from 1.
data Logged { day: Int, is_new: Bool, batch: Int? }

// One person in one module. Days are counted from the story's first.
data Record {
  since: Int = 0,
  seated_on: Int? = none,
  fresh_until: Int? = none,  // The last day on which their appointment can be taken back.
  is_leaving: Bool = false,  // They've stepped down, and are in the queue.
  retired_on: Int? = none,
  reviews: List<Logged> = [],
}

fn Record.has_new_review(self) -> Bool { @reviews.any(it => it.is_new) }

fn Record.log(edit self, day: Int, batch: Int?) {
  @reviews.push(Logged {
    day,
    is_new: @retired_on is some(retired_on) and day >= retired_on,
    batch,
  })
}

// An import has a row for this person, and one for the next.
fn in_file(who: Int) -> List<Int> { [who, (who + 1) % names.size] }

data Model {
  minimum: Int = 2,
  window: Int = first_window,
  people: List<Record>,
  queue: List<Int> = [],
  closed: Set<Int> = Set(),
  is_archived: Bool = false,
  imports: Int = 0,          // How many haven't been undone. An undo takes the newest.
  reliefs: List<Text> = [],  // The history's lines for the waits that a step ended, newest first.
}

fn Model.recent(self, who: Int, today: Int) -> Int {
  @people[who].reviews.count(it => today - it.day < @window)
}

fn Model.is_idle(self, who: Int, today: Int) -> Bool {
  @people[who].seated_on is some(day) and today - day >= @window and @recent(who, today) == 0
}

// The maintainers who count toward the minimum.
fn Model.counted(self) -> List<Int> {
  var counted = List<Int>()
  for who, person in @people {
    if person.seated_on is not none and not @closed.has(who) { counted.push(who) }
  }

  counted
}

fn Model.can_lose(self, who: Int) -> Bool { @closed.has(who) or @counted().size > @minimum }

fn Model.allows(self, step: Step, who: Int, today: Int) -> Bool {
  person = @people[who]
  match step {
    :set_disabled(_) | :set_archived(_) | :import_reviews(_) => true
    :undo_import => @imports > 0
    _ if @is_archived => false
    :list_veteran | :appoint | :review(_) | :trade_back | :step_down if @closed.has(who) => false
    :list_veteran | :appoint => person.seated_on is none and person.retired_on is none
    :remove => person.seated_on is not none
      and (@can_lose(who) or (person.fresh_until is some(day) and today <= day))
    :retire => @is_idle(who, today) and not @queue.has(who)
    :trade_back => person.has_new_review()
    :call_off => @queue.has(who) and not person.is_leaving
    :step_down =>
      person.seated_on is not none and not person.is_leaving and today >= person.since + 7
    :review(_) | :set_minimum(_) | :set_window(_) => true
  }
}

fn Model.apply(edit self, step: Step, who: Int, today: Int) {
  had_waited = copy @queue
  match step {
    :list_veteran => @people[who] = Record {
      since: today - 400,
      seated_on: today - 400,
      reviews: @people[who].reviews,
    }
    :appoint | :trade_back => @people[who] = Record {
      since: if step is :appoint { today } else { @people[who].since },
      seated_on: today,
      reviews: @people[who].reviews.map(it => Logged { ..it, is_new: false }),
    }
    :remove => @people[who] = Record { reviews: @people[who].reviews }
    :retire => @queue.push(who)
    :call_off => @queue.retain(other => other != who)
    :step_down => {
      @people[who].is_leaving = true
      if not @queue.has(who) { @queue.push(who) }
    }
    :set_minimum(minimum) => @minimum = minimum
    :set_window(days) => @window = days
    :set_disabled(true) => _ = @closed.add(who)
    :set_disabled(false) => _ = @closed.swap_remove(who)
    :set_archived(is_archived) => @is_archived = is_archived
    :review(age) => @people[who].log(today - age, none)
    :import_reviews(age) => {
      unskipped = in_file(who).filter(other => not @is_archived and not @closed.has(other))
      if not unskipped.is_empty() { @imports += 1 }
      for other in unskipped { @people[other].log(today - age, @imports) }
    }
    :undo_import => {
      newest = @imports
      for edit person in @people { person.reviews.retain(it => it.batch != newest) }
      @imports -= 1
    }
  }

  if step is :list_veteran | :appoint { @people[who].fresh_until = today + 6 }

  if @is_archived { return }
  @queue = @queue.filter(other => @people[other].is_leaving or @is_idle(other, today))
  while @queue.find_where(other => @can_lose(other)) is some(position) {
    first = @queue.remove(position)
    @people[first] = Record {
      since: @people[first].since,
      retired_on: today,
      reviews: @people[first].reviews,
    }

    for edit person in @people { person.fresh_until = none }
    if had_waited.has(first) {
      reason = if @closed.has(first) {
        "since their account is closed"
      } else {
        "now that the module can spare them"
      }

      @reliefs.insert(0, "{names[first]} became emeritus, {reason}.")
    }
  }
}

fn Model.facts(self, today: Int) -> List<Text> {
  staying = @counted().filter(who => not @queue.has(who))
  vacancies = if @is_archived { 0 } else { max(0, @minimum - staying.size) }
  active = staying.count(who => not @is_idle(who, today))
  var facts: List<Text> = ["{vacancies} vacancies", "{active} active"]
  if not @is_archived and active >= @minimum { facts.push("covered") }
  for who, person in @people {
    if @word_for(who, today) is some(word) {
      facts.push("{names[who]} {word} {@recent(who, today)}")
    }
  }

  facts.sorted()
}

fn Model.word_for(self, who: Int, today: Int) -> Text? {
  person = @people[who]
  if @queue.has(who) { return "retiring" }
  if person.has_new_review() { return "may_return" }
  if person.retired_on is not none { return "emeritus" }
  if @is_idle(who, today) { return "idle" }
  if person.seated_on is not none { return "active" }
  if @recent(who, today) > 0 and not @closed.has(who) { "successor" } else { none }
}

fn facts_in(module: Roster) -> List<Text> {
  var facts: List<Text> = ["{module.vacancies} vacancies", "{module.active_count} active"]
  if module.cover is :covered { facts.push("covered") }
  for holder in module.maintainers + module.emeriti {
    word = if holder.seat.standing is :fading { "active" } else { holder.seat.standing.name }
    facts.push("{holder.name} {word} {holder.recent_reviews}")
  }

  for successor in module.successors {
    facts.push("{successor.name} successor {successor.recent_reviews}")
  }

  facts.sorted()
}

// A module on the server, and the ids of its imports that haven't been undone.
data Target { id: Text, name: Text, import_ids: List<Text> = [] }

fn send(step: Step, lead: Actor, actors: [Actor], who: Int, edit target: Target, number: Int) {
  (person, module_id) = (actors[who], copy target.id)
  match step {
    :import_reviews(age) => {
      rows =
        in_file(who).map(it => "{names[it]}@example.com,{target.name},{days_ago(age)},#{number},")
      if lead.import_file(csv_file(rows + rows)).new > 0 {
        target.import_ids.push(copy lead.past_imports()[0].id)
      }
    }
    :undo_import => lead.client.send(Server.imports.undo(target.import_ids.pop() else ""))
    :list_veteran => lead.list_veterans(module_id, [person])
    :appoint => lead.appoint(module_id, person)
    :remove => lead.remove(module_id, person)
    :retire => _ = lead.retire(module_id, person)
    :call_off => lead.call_off(module_id, person)
    :review(age) => person.review(module_id, age, subject: "#{number}")
    :step_down => _ = person.step_down(module_id)
    :trade_back => person.trade_back(module_id)
    :set_minimum(minimum) => lead.change_settings(module_id, settings => settings.minimum = minimum)
    :set_window(days) => lead.change_settings(module_id, settings => settings.window_days = days)
    :set_disabled(true) => lead.disable(person)
    :set_disabled(false) => lead.enable(person)
    :set_archived(true) => lead.archive(module_id)
    :set_archived(false) => lead.restore(module_id)
  }
}

table step_for(roll: Int, amount: Int) -> Step {
  0..=2   | _ => :list_veteran
  3       | _ => :appoint
  4       | _ => :remove
  5..=9   | _ => :retire
  10..=11 | _ => :review(amount * 4)
  12..=13 | _ => :trade_back
  14      | _ => :call_off
  15      | _ => :set_window(first_window + amount * 3)
  16      | _ => :set_minimum(amount + 1)
  17..=19 | _ => :set_disabled(amount == 0)
  20      | 0 => :set_archived(true)
  20..=22 | _ => :set_archived(false)
  23..=24 | _ => :import_reviews(amount * 4)
  25..=26 | _ => :undo_import
  _       | _ => :step_down
}

test "the server agrees with a plain model of the rules" with scenarios {
  set_time_limit(5m)
  var dice = random.new(each(1, 2, 3, 4))
  play(() => {
    lead = the_lead()
    var actors = names.map(name => contributor(name))
    var targets = ["parser", "lexer"].map(name => Target {
      id: lead.add_module(name, minimum: 2, window_days: first_window),
      name,
    })

    var models = targets.map(_ => Model { people: names.map(_ => Record {}) })

    // The story takes 28 days, since a sign-in lasts for 30.
    for number in 0..588 {
      // A day passes every 21 steps. The second between the others orders the waiting retirements.
      today = number / 21
      wait(if number > 0 and number % 21 == 0 { 24h } else { 1s })
      (step, who, which) = (step_for(dice.below(29), dice.below(3)), dice.below(4), dice.below(2))

      is_allowed = models[which].allows(step, who, today)
      expect is_allowed != (send(step, lead, actors, who, edit targets[which], number) fails _)

      // Disabling an account signs it out.
      if step is :set_disabled(false) and models[which].closed.has(who) {
        actors[who] = signed_in(names[who])
      }

      for i, edit model in models {
        model.reliefs.clear()
        if is_allowed and (i == which or step is :set_disabled(_)) { model.apply(step, who, today) }
        expect facts_in(lead.client.send(Server.roster.one(targets[i].id))) == model.facts(today)
        if not model.reliefs.is_empty() {
          told = lead.history_of(targets[i].id).filter(line => line.contains("became emeritus"))
          expect told[..model.reliefs.size] == model.reliefs
        }
      }
    }
  })
}
