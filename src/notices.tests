import server/scenarios { checkpoint, last_as_reply, wait }
import ./helpers { contributor, the_lead }
import ./main { play }

// Returns the text of the one mail that Ann gets after `act`.
fn mail_to_ann(act: fn()) -> Text {
  since = checkpoint()
  act()
  wait(20s)
  sent = since.outgoing_calls("MAIL ann@example.com")
  expect sent.size == 1
  Text(last_as_reply(sent).body)
}

test "a maintainer is mailed when they're appointed, held for a successor, and retired"
    with scenarios {
  play(() => {
    (lead, ann) = (the_lead(), contributor("Ann"))
    parser = lead.add_module("parser")
    expect mail_to_ann(() => lead.list_veterans(parser, [ann])).contains("you'll stay active there")
    expect mail_to_ann(() => _ = lead.retire(parser, ann))
      .contains("To stay on, log a recent review")

    farewell = mail_to_ann(() => lead.appoint(parser, lead))
    expect farewell.contains("Thank you for looking after parser.")
    expect farewell.contains("https://app.example/modules/{parser}")
  })
}
