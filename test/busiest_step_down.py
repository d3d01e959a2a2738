#!/usr/bin/env python3
# Has someone with 15,000 reviews in one module step down there and return, on the built server,
# beside 10,000 other reviews. Each call has to take seconds.
import datetime
from large_project import ROWS, call, check_import, days_ago, serving, spread_out

with serving():
    check_import(spread_out(4), new=ROWS)
    module_id = next(it["id"] for it in call("modules/list") if it["name"] == "m0")
    for person in call("people/list"):
        call("places/appoint", module_id=module_id, person_id=person["id"], since=str(days_ago(400)))

    assert call("stepping_down/step_down", module_id=module_id) == "retired"
    assert call("roster/one", id=module_id)["emeriti"][0]["seat"]["standing"] == "emeritus"
    today = datetime.datetime.now(datetime.timezone.utc).date()  # Midnight may have passed.
    call("reviews/log", entry={"module_id": module_id, "subject": "Back", "done_on": str(today)})
    call("returning/trade_back", module_id=module_id)
    assert call("roster/one", id=module_id)["emeriti"] == []
