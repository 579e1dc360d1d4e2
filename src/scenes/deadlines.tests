// When cells are due, and how overdue ones are reported.
import server/scenarios { day, wait }
import ./helpers { Farm, log_in, map_farm, of_cells, path_of, post_farm, with_server }

test "each cell is due after its own interval, and the first sets the deadline" with scenarios {
  with_server(() => {
    ada = log_in("ada")
    path = map_farm(ada)
    expect of_cells(ada, path, "due") == "2027-01-31 2027-04-01 2027-02-20 2027-01-31"
    expect of_cells(ada, path, "last_seen") == "null null null null"
    expect of_cells(ada, path, "needs_foot") == "true true false true"
    expect of_cells(ada, path, "monitored_from") == "2027-01-01 2027-01-01 2027-01-01 2027-01-01"
    expect ada.get(path).text_at("next_visit_by") == "2027-01-31"
    expect ada.get(path).int_at("overdue_count") == 3
  })
}

test "a cell is in time on the day that it's due, and overdue on the next" with scenarios {
  with_server(() => {
    ada = log_in("ada")
    created = post_farm(ada, Farm { monitored_from: "2027-01-30" })
    expect created.text_at("next_visit_by") == "2027-03-01" and created.int_at("overdue_count") == 0
    wait(day)
    expect ada.get(path_of(created)).int_at("overdue_count") == 2
  })
}

test "properties are listed by deadline, in pages" with scenarios {
  with_server(() => {
    ada = log_in("ada")
    for date in ["2027-01-10", "2026-01-01", "2027-03-01"] {
      expect post_farm(ada, Farm { monitored_from: date }).status() == 201
    }

    first = ada.get("/properties?limit=2")
    expect first.text_at("properties.0.next_visit_by") == "2026-01-31"
    expect first.text_at("properties.1.next_visit_by") == "2027-02-09"
    second = ada.get("/properties?limit=2&from={first.text_at("next")}")
    expect second.text_at("properties.0.next_visit_by") == "2027-03-31"
    expect second.json_at("next") == "null"
  })
}

test "overdue cells come in patches, today or on a later day" with scenarios {
  with_server(() => {
    ada = log_in("ada")
    path = map_farm(ada)
    now = ada.get("{path}/overdue")
    expect now.int_at("patches.size") == 2 and now.text_at("next_visit_by") == "2027-01-31"
    expect now.json_at("patches.1.cells") == `[{"column":2,"row":0},{"column":3,"row":0}]`
    expect now.text_at("patches.1.due") == "2027-01-31"
      and now.int_at("patches.1.days_overdue") == 29

    expect ada.get("{path}/overdue?on=2027-04-01").int_at("patches.size") == 2
    expect ada.get("{path}/overdue?on=2027-04-02").int_at("patches.0.cells.size") == 4
    expect ada.get("{path}/overdue?on=9999-12-31").int_at("patches.size") == 1
    expect ada.get("{path}/overdue?on=2027-02-28").status() == 400
  })
}
