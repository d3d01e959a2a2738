import extra/data_table { Query }
import server/access_test { Customer }
import server/scenarios { Reply, TestClient, anonymous, checkpoint }
import server/two_worlds
import ./account
import ./helpers {
  Actor, accept, by_invitation, contributor, csv_file, days_ago, second_lead, the_lead,
}
import ./imports
import ./main { play }
import ./people
import ./reviews
import ./history
import ./modules
import ./profiles
import ./roster

// This finds each export by itself, and fails if a contributor can change what's another's, or use
// what's only for leads.
test "each route keeps users apart" with scenarios {
  set_time_limit(5m)
  access_test.run(play, set_up_users, [
    :shared("/_calls/account/join"),
    :shared("/_calls/reset/*"),
    :shared("/_calls/modules/list"),
    :shared("/_calls/account/everyone"),
    :shared("/_calls/reviews/list"),
    :shared_input("/_calls/reviews/log", "module_id"),
    :shared("/_calls/history/page"),
    :shared("/_calls/profiles/*"),
    :shared("/_calls/roster/*"),
  ])
}

// The test above lets a `:shared` route send anything. This one plays a scene twice, changing only
// a secret, and fails if any route then sends an outsider something different.
test "only a lead can tell what someone's email address is" with scenarios {
  set_time_limit(5m)
  two_worlds.run(play, worlds => {
    (lead, bo) = (the_lead().client, by_invitation("bo", :contributor).client)
    _ = worlds.secretly_either(
      owner: lead,
      outsiders: [bo, anonymous()],
      () => lead.post_call(Server.people.invite("Ann", "ann@example.com", :contributor)),
      () => lead.post_call(Server.people.invite("Ann", "amy@example.com", :contributor)),
    )
    guess_by_import(bo)
  })
}

// Signing in is left to the test above, since here the outsiders would try Ann's real password.
test "an email address stays hidden once its owner has places, ranks and reviews" with scenarios {
  set_time_limit(5m)
  two_worlds.run(
    play,
    worlds => {
      (lead, bo) = (the_lead(), by_invitation("bo", :contributor).client)
      _ = worlds.secretly_either(
        owner: lead.client,
        outsiders: [bo, anonymous()],
        () => take_part_as_ann(lead, "ann"),
        () => take_part_as_ann(lead, "amy"),
      )
      guess_by_import(bo)
    },
    except: ["POST /_calls/account/sign_in"],
  )
}

// Ann accepts an invitation to this mailbox, maintains one module and is ranked in another.
fn take_part_as_ann(lead: Actor, mailbox: Str) -> Reply {
  since = checkpoint()
  reply = lead.client.post_call(Server.people.invite("Ann", "{mailbox}@example.com", :contributor))
  ann = accept(mailbox, since)
  lead.appoint(lead.add_module("parser"), ann)
  ann.review(lead.add_module("lexer"), 0)
  _ = lead.import_file(csv_file(["{mailbox}@example.com,lexer,2027-02-20,Imported,"]))
  reply
}

// An import tells whether an address has an account.
fn guess_by_import(outsider: TestClient) {
  file = csv_file(["ann@example.com,lexer,2027-02-20,A guess,"])
  for client in [outsider, anonymous()] {
    _ = client.post_call(Server.imports.preview(file))
    _ = client.post_call(Server.imports.save(file))
  }
}

test "a visitor can't read any of the roster, or add to it" with scenarios {
  play(() => {
    (lead, visitor) = (the_lead(), anonymous())
    module_id = lead.add_module("parser")
    entry = reviews.NewReview { module_id, subject: "A change", done_on: days_ago(0) }
    replies = [
      visitor.post_call(Server.account.everyone()),
      visitor.post_call(Server.history.page(none, "")),
      visitor.post_call(Server.modules.list()),
      visitor.post_call(Server.profiles.one(lead.id)),
      visitor.post_call(Server.reviews.list(Query {})),
      visitor.post_call(Server.reviews.log(entry)),
      visitor.post_call(Server.roster.all()),
      visitor.post_call(Server.roster.one(module_id)),
    ]

    for reply in replies { expect reply.status() == 401 }
  })
}

// This is called for each of two users, on one server.
fn set_up_users(name: Str) -> Customer {
  (user, signed_out, lead) = (contributor(name), contributor("old-{name}").client, the_lead())
  expect signed_out.post("/_calls/sign_out", "").status() == 204
  leaver = second_lead("left-{name}")
  use_each_decision(lead, user, "module {name.size}")
  Customer {
    people: [user.client],
    staff: [copy lead.client],
    staff_only: [
      "/_calls/imports/*",
      "/_calls/people/*",
      "/_calls/places/*",
      "/_calls/retirement/*",
      "/_calls/modules/* except /_calls/modules/list",
    ],
    refused: [(signed_out, "/_calls/account/me")],
    leavers: [(leaver.client, lead.client.new_call(Server.people.set_disabled(leaver.id, true)))],
  }
}

// The test can't make up a decision that names a real place, so this shows it one of each kind.
fn use_each_decision(lead: Actor, user: Actor, module_name: Str) {
  module_id = lead.add_module(module_name)
  lead.list_veterans(module_id, [user])
  _ = lead.retire(module_id, user)
  lead.call_off(module_id, user)
  _ = lead.retire(module_id, user)
  lead.appoint(module_id, lead)
  for age in [0, 100] { user.review(module_id, age) }
  user.trade_back(module_id)
  _ = user.step_down(module_id)
  user.review(module_id, 0, subject: "Another")
  user.trade_back(module_id)
  lead.remove(module_id, lead)
  _ = lead.import_file(csv_file(["lead@example.com,{module_name},2027-02-20,Imported,"]))
  lead.undo(lead.past_imports()[0])
  _ = lead.import_file(csv_file(["lead@example.com,{module_name},2027-02-20,Imported,"]))
}
