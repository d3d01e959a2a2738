// What becomes of a lead's invitations when they're disabled or demoted.
import calls { Edit }
import random
import tasks
import test_tabs { css }
import server/scenarios { Checkpoint, checkpoint }
import ./account
import ./helpers { Actor, accept, second_lead, signed_in, the_lead }
import ./main { play }
import ./people
import ./roles { Role }
import ./roster

with scenarios

test "a disabled lead's invitations become contributors', and keep their links and places"
    with test_tabs {
  play(() => {
    (lead, max, since) = (the_lead(), second_lead("Max"), checkpoint())
    (sam, parser) = (max.invite("Sam", role: :lead), lead.add_module("parser"))
    max.set_role(max.invite("Eve"), :lead)
    _ = lead.invite("Hal", role: :lead)
    lead.appoint(parser, sam)

    for is_disabled in [true, false] {
      if is_disabled { lead.disable(max) } else { lead.enable(max) }
      expect lead.accounts() == [
        "Eve: invited contributor",
        "Hal: invited lead",
        "Max: lead",
        "Project lead: lead",
        "Sam: invited contributor",
      ]
      module = lead.client.send(Server.roster.one(parser))
      expect module.cover is :covered and module.active_count == 1
    }

    joined_sam = accept("Sam", since)
    expect joined_sam.client.open_tab("/accounts").count(css("table")) == 0
    expect joined_sam.accounts() fails e and e.kind is :forbidden
    expect joined_sam.disable(lead) fails e and e.kind is :forbidden
    expect accept("Hal", since).accounts().has("Hal: lead")
  })
}

test "a demoted lead takes only the roles that they gave last, and any lead may give one again" {
  play(() => {
    (lead, max, since) = (the_lead(), second_lead("Max"), checkpoint())
    sam = max.invite("Sam", role: :lead)
    for name in ["Eve", "Gil"] { _ = max.invite(name, role: :lead) }
    _ = accept("Gil", since)
    _ = lead.invite("Eve", role: :lead)
    lead.set_role(max, :contributor)
    expect lead.accounts() == [
      "Eve: invited lead",
      "Gil: lead",
      "Max: contributor",
      "Project lead: lead",
      "Sam: invited contributor",
    ]

    lead.set_role(sam, :lead)
    lead.disable(max)
    expect accept("Sam", since).accounts().has("Sam: lead")
  })
}

test "a lead's invitation that's sent just as they're put out is refused, or is a contributor's" {
  is_demoted = each(false, true)
  play(() => {
    (lead, max) = (the_lead(), second_lead("Max"))
    inviting = Server.people.invite("Sam", "sam@example.com", :lead)
    simulate(only: [], () => {
      (reply, _) = tasks.all(
        () => max.client.post_call(inviting),
        () => if is_demoted { lead.set_role(max, :contributor) } else { lead.disable(max) },
      )
      sams = lead.accounts().filter(it => it.starts_with("Sam"))
      if reply.status() == (if is_demoted { 403 } else { 401 }) {
        expect sams.is_empty()
      } else {
        expect sams == ["Sam: invited contributor"]
      }
    })
  })
}

// An account in a plain model of NOTES.md. `giver` is the name of whoever last gave its role.
data Account {
  name: Text,
  actor: Actor,
  role: Role,
  giver: Text = "",
  is_invited: Bool = true,
  is_disabled: Bool = false,
  has_link: Bool = true,
}

fn Account.can_act(self) -> Bool { @role is :lead and not @is_invited and not @is_disabled }

fn Account.listing(self) -> Text {
  "{@name}: {if @is_invited { "invited " } else { "" }}{@role.name}"
}

type Step = invite_again | set_role | disable | enable | accept

// Takes the step on the server too, unless it makes no sense for this account.
fn Account.undergo(edit self, step: Step, lead: Account, role: Role, since: Checkpoint) {
  match step {
    :invite_again if @is_invited and not @is_disabled => {
      _ = lead.actor.invite(@name, role: role)
      (@role, @giver, @has_link) = (role, lead.name, true)
    }
    :set_role => {
      lead.actor.set_role(@actor, role)
      (@role, @giver) = (role, lead.name)
    }
    :disable => {
      lead.actor.disable(@actor)
      (@is_disabled, @has_link) = (true, false)
    }
    :enable => {
      lead.actor.enable(@actor)
      if @is_disabled and not @is_invited { @actor = signed_in(@name) }
      @is_disabled = false
    }
    :accept if @is_invited and @has_link => (@actor, @is_invited) = (accept(@name, since), false)
    else => {}
  }
}

test "in any story, an invitation is a lead's only until whoever gave that role stops being one" {
  set_time_limit(2m)
  var dice = random.new(each(1, 2, 3, 4))
  play(() => {
    (first, since) = (the_lead(), checkpoint())
    _ = first.client.send(Server.account.rename(Edit.of("Project lead", "Lead")))
    var accounts: List<Account> = [
      Account { name: "Lead", actor: first, role: :lead, is_invited: false },
    ]
    var roles_lost = 0
    for number in 0..200 {
      leads = accounts.filter(it => it.can_act())
      lead = copy leads[dice.below(leads.size)]
      role = if dice.below(4) == 0 { Role.contributor } else { Role.lead }
      (whom, step) = (dice.below(accounts.size), Step.all[dice.below(Step.all.size)])
      if number % 12 == 0 {
        name: Text = "P{number}"
        accounts.push(Account {
          name,
          actor: lead.actor.invite(name, role: role),
          role,
          giver: lead.name,
        })
      } else if accounts[whom].name != lead.name {
        accounts[whom].undergo(step, lead, role, since)
      }

      in_office = accounts.filter(it => it.can_act()).map(it => copy it.name)
      for edit account in accounts {
        if account.is_invited and account.role is :lead and not in_office.has(account.giver) {
          account.role = :contributor
          roles_lost += 1
        }
      }

      expect lead.actor.accounts() == accounts.map(it => it.listing()).sorted()
    }

    expect roles_lost > 0
  })
}
