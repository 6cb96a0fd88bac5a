// Corrects question 3 of README.md's exam, which was set with the key C.
import keys
import server/scenarios { Reply, kill, start }
import ./scenes {
  board, expect_bad_field, expect_refusal, passing, preview_ruling, send_ruling, send_sheets,
  signed_in, sit_readme_exam, up_and_down, with_server,
}

with scenarios
with Keys, keys.KeyChecks = scenes.fake_keys()

const outcome_of_a: Str = """
  \{"candidates":4,"moved":3,"up":2,"down":1,"moves":[\{"from":"pass","to":"fail","candidates":1},\{"from":"fail","to":"pass","candidates":2}]}
  """

fn analysis() -> Reply { board().get("/exams/1/analysis") }

fn expect_keys(in_force: Str, as_set: Str) {
  for shown in [board().get("/exams/1"), analysis()] {
    expect shown.text_at("questions.2.key") == in_force
    expect shown.text_at("questions.2.key_as_set") == as_set
  }
}

fn expect_bad_option(action: Str, option: Str?) {
  for reply in [preview_ruling(3, action, option), send_ruling(3, action, option)] {
    expect_bad_field(reply, "option")
  }
}

test "a preview of a corrected key counts the grades that would move, and alters nothing" {
  with_server(() => {
    _ = sit_readme_exam()
    eve = signed_in("eve", :examiner)
    expect preview_ruling(3, "rekey", "A", eve).body == outcome_of_a
    expect passing() == "CY"
    expect_keys("C", as_set: "C")
  })
}

test "grades, bands, flags and later sheets all follow a corrected key" {
  with_server(() => {
    north = sit_readme_exam()
    before = analysis()
    expect send_ruling(3, "rekey", "A").body == outcome_of_a
    expect passing() == "ANN BO"
    expect_keys("A", as_set: "C")

    after = analysis()
    expect after.json_at("questions.2.flagged") == "false"
    for (shown, sizes) in [(before, [4, 0]), (after, [2, 2])] {
      for band, size in sizes {
        expect shown.int_at("questions.0.bands.{band}.candidates") == size
      }
    }

    expect send_sheets(north, ["ED X BAA", "FAY X AAA"]).status() == 200
    expect passing() == "ANN BO ED"
  })
}

test "the former key can be accepted as a second answer, and restore keeps the corrected one" {
  with_server(() => {
    _ = sit_readme_exam()
    expect send_ruling(3, "rekey", "A").status() == 200
    expect up_and_down(send_ruling(3, "accept", "C")) == (1, 0) and passing() == "ANN BO CY"
    expect up_and_down(send_ruling(3, "restore")) == (0, 1) and passing() == "ANN BO"
    expect_keys("A", as_set: "C")
  })
}

test "a key can go back to the first, which ends a withdrawal" {
  with_server(() => {
    _ = sit_readme_exam()
    expect send_ruling(3, "rekey", "A").status() == 200
    expect send_ruling(3, "withdraw").status() == 200 and passing() == "ANN BO CY"
    expect_keys("A", as_set: "C")

    expect up_and_down(send_ruling(3, "rekey", "C")) == (0, 2) and passing() == "CY"
    expect_keys("C", as_set: "C")
    expect analysis().json_at("questions.2.withdrawn") == "false"
    expect analysis().json_at("questions.2.flagged") == "true"
  })
}

test "correcting a key ends a second answer, even if that becomes the key" {
  with_server(() => {
    _ = sit_readme_exam()
    expect send_ruling(3, "accept", "A").status() == 200
    (key, passes) = each(("A", "ANN BO"), ("B", ""))
    expect send_ruling(3, "rekey", key).status() == 200 and passing() == passes
    expect not board().get("/exams/1").contains("also_accepted")
  })
}

test "the former key is a wrong option like any other" {
  with_server(() => {
    _ = sit_readme_exam()
    expect up_and_down(send_ruling(3, "rekey", "B")) == (0, 1) and passing() == ""
    expect analysis().json_at("questions.2.flagged") == "true"
    expect analysis().json_at("questions.2.preferred_to_key") == `["A","C"]`
  })
}

test "only the board corrects a key, and only to another of the question's options" {
  with_server(() => {
    _ = sit_readme_exam()
    expect_bad_option("rekey", none)
    for option in ["D", "C"] { expect_bad_option("rekey", option) }

    expect send_ruling(3, "rekey", "A").status() == 200
    for action in ["rekey", "accept"] { expect_bad_option(action, "A") }

    eve = signed_in("eve", :examiner)
    expect send_ruling(3, "rekey", "B", eve).status() == 403
    expect passing() == "ANN BO"
  })
}

test "a rekey that names no option isn't told about accepting one" {
  with_server(() => {
    _ = sit_readme_exam()
    for refused in [preview_ruling(3, "rekey"), send_ruling(3, "rekey")] {
      expect_bad_field(refused, "option")
      expect not refused.text_at("error").contains("accept")
    }
  })
}

test "a corrected key outlasts a restart, and after the issue another can only be previewed" {
  with_server(() => {
    north = sit_readme_exam()
    expect send_ruling(3, "rekey", "A").status() == 200
    kill()
    start([])

    expect board().post("/exams/1/issue", "").status() == 200
    expect_refusal(send_ruling(3, "rekey", "C"), "issued")
    expect up_and_down(preview_ruling(3, "rekey", "C")) == (1, 2)
    expect passing(north) == "ANN BO"
  })
}
