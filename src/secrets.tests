// Each test plays one scene in two worlds that differ in a secret, and fails if a center is sent
// anything different in them, on any route.
import keys
import server/scenarios { TestClient }
import server/two_worlds
import ./scenes {
  board, chemistry, send_layout, send_ruling, send_sheets, set_booklets, set_chemistry, signed_in,
  with_server,
}

with scenarios
with Keys, keys.KeyChecks = scenes.fake_keys()

// What a center could send to find the key. two_worlds can't make up a valid sheet by itself.
fn probe(center: TestClient) {
  for sheet in ["P1 X ABCD", "P2 X AAAA", "P3 X ----", "P4 X ---A", "P5 Y BDAC", "P6 Z AB"] {
    expect send_sheets(center, [sheet]).body == `{"added":1,"replaced":0}`
  }

  // These replace a sheet with a worse one, a better one and the same one.
  expect send_sheets(center, ["P1 X DCBA", "P3 X ABCD", "P6 Z AB"]).status() == 200

  for bad in [
    "P7 W A", "P7 X ABC", "P7 X ABCDA", "P7 X EBCD", "P7 X ABCE", "P7 Y AA?A", "P1 Z AB",
  ] {
    expect send_sheets(center, ["P1 X ABCD", bad]).status() == 400
  }

  expect center.delete("/exams/1/sheets/P2").status() == 204
  expect center.delete("/exams/1/sheets/P7").status() == 404
  expect center.get("/exams/1/grades").status() == 403

  expect center.get("/exams/1/sheets/P1").status() == 200
  expect center.get("/exams/1/sheets/P1?marked=true").status() == 403

  first = center.get("/exams/1/sheets?limit=2")
  expect center.get("/exams/1/sheets?after={first.text_at("next")}").status() == 200
  for query in ["withdraw", "restore", "accept&option=A", "accept&option=D"] {
    expect center.get("/exams/1/questions/4/preview?action={query}").status() == 403
  }

  for option in ["A", "D"] {
    expect send_ruling(4, "accept", option, center).status() == 403
  }

  // The board would get 400 for whichever is the key in force.
  for option in ["A", "B"] {
    expect send_ruling(2, "rekey", option, center).status() == 403
  }
}

test "a center can't tell what the keys or the grade boundaries are" {
  set_time_limit(10m)
  other = chemistry
    .replace(`"key":"A"`, `"key":"C"`)
    .replace(`"key":"D"`, `"key":"A"`)
    .replace("75", "60")
    .replace("merit", "honors")

  two_worlds.run(with_server, worlds => {
    (north, south) = (signed_in("north", :center), signed_in("south", :center))
    _ = worlds.secretly_either(
      owner: board(),
      outsiders: [north],
      () => board().post("/exams", chemistry),
      () => board().post("/exams", other),
    )

    set_booklets()
    probe(north)
    expect send_sheets(south, ["ANN X ABCD"]).status() == 200
    expect send_sheets(north, ["ANN X ABCD"]).status() == 409
  })
}

test "a center can't tell that a key or a booklet was corrected, or that rulings have moved its candidates' grades" {
  set_time_limit(10m)
  two_worlds.run(with_server, worlds => {
    set_chemistry()
    north = signed_in("north", :center)
    expect send_sheets(north, ["ANN X --CA"]).status() == 200
    last = worlds.secretly(owner: board(), outsiders: [north], () => {
      expect send_layout("correction", "Y", [(1, "DCBA"), (2, "ABCD"), (4, "BADC"), (3, "CDAB")])
          .status()
        == 200
      expect send_ruling(2, "rekey", "A").status() == 200
      _ = send_ruling(1, "withdraw")
      send_ruling(4, "accept", "A")
    })

    expect last.int_at("moved") == 1
    probe(north)
  })
}

// It can tell that the sheet exists, since its own for that candidate is refused.
test "a center can't tell what's on another center's sheet, even once grades are issued" {
  set_time_limit(10m)
  two_worlds.run(with_server, worlds => {
    set_chemistry()
    (north, south) = (signed_in("north", :center), signed_in("south", :center))
    _ = worlds.secretly_either(
      owner: south,
      outsiders: [north],
      () => send_sheets(south, ["GUS X ABCD"]),
      () => send_sheets(south, ["GUS Z B-"]),
    )

    probe(north)
    expect send_sheets(north, ["GUS X ABCD"]).status() == 409
    expect north.delete("/exams/1/sheets/GUS").status() == 404
    expect north.get("/exams/1/sheets/GUS?marked=true").status() == 404
    expect board().post("/exams/1/issue", "").status() == 200
  })
}
