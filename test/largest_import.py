#!/usr/bin/env python3
# Previews, saves and undoes files of the largest size through the built server, beside 20,000
# saved reviews. Each call has to take seconds.
from large_project import ROWS, call, check_import, full_file, heaped_up, serving, spread_out

with serving():
    check_import(heaped_up(4), new=ROWS)
    check_import(heaped_up(4), repeats=ROWS)
    check_import(spread_out(5), new=ROWS)
    check_import(full_file(lambda i: f",stranger{i}@example.com,m0,never,"), skipped=ROWS)
    assert len(call("roster/all")) == 12

    call("imports/undo", id=call("imports/list")[1]["id"])
    assert [it["remaining"] for it in call("imports/list")] == [ROWS, 0, ROWS, ROWS, ROWS, ROWS]
    assert call("reviews/list", query={})["total"] == 5 * ROWS
