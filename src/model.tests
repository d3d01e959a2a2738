// Plays long random stories against the server, and against a plain model of NOTES.md that shares
// no code with it. After each step, both modules have to look the same in the two.
import random
import server/scenarios { wait }
import ./helpers { Actor, contributor, the_lead }
import ./main { play }
import ./places
import ./retirement
import ./roster { Roster }

const first_window = 7
const names: [Str] = ["Ann", "Bo", "Cy", "Di"]

type Step =
  | list_veteran
  | appoint
  | remove
  | retire
  | call_off
  | review(age: Int)
  | trade_back
  | set_minimum(Int)
  | set_window(Int)

// One person in one module. Days are counted from the story's first.
data Record {
  seated_on: Int? = none,
  retired_on: Int? = none,
  has_new_review: Bool = false,
  review_days: List<Int> = [],
}

data Model {
  minimum: Int = 2,
  window: Int = first_window,
  people: List<Record>,
  queue: List<Int> = [],
}

fn Model.recent(self, who: Int, today: Int) -> Int {
  @people[who].review_days.count(day => today - day < @window)
}

fn Model.is_idle(self, who: Int, today: Int) -> Bool {
  @people[who].seated_on is some(day) and today - day >= @window and @recent(who, today) == 0
}

fn Model.headcount(self) -> Int { @people.count(it => it.seated_on is not none) }

fn Model.allows(self, step: Step, who: Int, today: Int) -> Bool {
  person = @people[who]
  match step {
    :list_veteran | :appoint => person.seated_on is none and person.retired_on is none
    :remove => person.seated_on is not none and @headcount() > @minimum
    :retire => @is_idle(who, today) and not @queue.has(who)
    :trade_back => person.has_new_review
    :call_off => @queue.has(who)
    :review(_) | :set_minimum(_) | :set_window(_) => true
  }
}

fn Model.apply(edit self, step: Step, who: Int, today: Int) {
  match step {
    :list_veteran => @people[who].seated_on = today - 400
    :appoint | :trade_back => @people[who] = Record {
      seated_on: today,
      review_days: @people[who].review_days,
    }
    :remove => @people[who].seated_on = none
    :retire => @queue.push(who)
    :call_off => @queue.retain(other => other != who)
    :set_minimum(minimum) => @minimum = minimum
    :set_window(days) => @window = days
    :review(age) => {
      @people[who].review_days.push(today - age)
      if @people[who].retired_on is some(day) and today - age >= day {
        @people[who].has_new_review = true
      }
    }
  }

  @queue = @queue.filter(other => @is_idle(other, today))
  while @headcount() > @minimum and not @queue.is_empty() {
    first = @queue.remove(0)
    @people[first] = Record { retired_on: today, review_days: @people[first].review_days }
  }
}

fn Model.facts(self, today: Int) -> List<Text> {
  var facts: List<Text> = ["{max(0, @minimum - @headcount()) + @queue.size} vacancies"]
  for who, person in @people {
    if @word_for(who, today) is some(word) {
      facts.push("{names[who]} {word} {@recent(who, today)}")
    }
  }

  facts.sorted()
}

fn Model.word_for(self, who: Int, today: Int) -> Text? {
  person = @people[who]
  if @queue.has(who) { return "retiring" }
  if person.has_new_review { return "may_return" }
  if person.retired_on is not none { return "emeritus" }
  if @is_idle(who, today) { return "idle" }
  if person.seated_on is not none { return "active" }
  if @recent(who, today) > 0 { "successor" } else { none }
}

fn facts_in(module: Roster) -> List<Text> {
  var facts: List<Text> = ["{module.vacancies} vacancies"]
  for holder in module.maintainers + module.emeriti {
    word = if holder.seat.standing is :fading { "active" } else { holder.seat.standing.name }
    facts.push("{holder.name} {word} {holder.recent_reviews}")
  }

  for successor in module.successors {
    facts.push("{successor.name} successor {successor.recent_reviews}")
  }

  facts.sorted()
}

fn send(step: Step, lead: Actor, person: Actor, module_id: Str, number: Int) {
  match step {
    :list_veteran => lead.list_veterans(module_id, [person])
    :appoint => lead.appoint(module_id, person)
    :remove => lead.client.send(Server.places.remove(person.seat_in(module_id)))
    :retire => _ = lead.retire(module_id, person)
    :call_off => lead.client.send(Server.retirement.call_off(person.seat_in(module_id)))
    :review(age) => person.review(module_id, age, subject: "#{number}")
    :trade_back => person.trade_back(module_id)
    :set_minimum(minimum) => lead.change_settings(module_id, settings => settings.minimum = minimum)
    :set_window(days) => lead.change_settings(module_id, settings => settings.window_days = days)
  }
}

table step_for(roll: Int, amount: Int) -> Step {
  0..=2   | _ => :list_veteran
  3       | _ => :appoint
  4       | _ => :remove
  5..=9   | _ => :retire
  10..=11 | _ => :review(amount * 4)
  12..=13 | _ => :trade_back
  14      | _ => :call_off
  15      | _ => :set_window(first_window + amount * 3)
  _       | _ => :set_minimum(amount + 1)
}

test "the server agrees with a plain model of the rules" with scenarios {
  set_time_limit(5m)
  var dice = random.new(each(1, 2, 3, 4))
  play(() => {
    (lead, people) = (the_lead(), names.map(name => contributor(name)))
    ids = ["parser", "lexer"].map(
      name => lead.add_module(name, minimum: 2, window_days: first_window)
    )
    var models = ids.map(_ => Model { people: names.map(_ => Record {}) })

    // The story takes 28 days, since a sign-in lasts for 30.
    for number in 0..336 {
      // A day passes every 12 steps. The second between the others orders the waiting retirements.
      today = number / 12
      wait(if number > 0 and number % 12 == 0 { 24h } else { 1s })
      (step, who, which) = (step_for(dice.below(17), dice.below(3)), dice.below(4), dice.below(2))

      is_allowed = models[which].allows(step, who, today)
      expect is_allowed != (send(step, lead, people[who], ids[which], number) fails _)
      if is_allowed { models[which].apply(step, who, today) }
      for i, model in models {
        expect facts_in(lead.client.send(Server.roster.one(ids[i]))) == model.facts(today)
      }
    }
  })
}
