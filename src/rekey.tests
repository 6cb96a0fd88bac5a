// Corrects question 3 of README.md's exam, which was set with the key C.
import json
import keys
import server/scenarios { Reply, kill, start }
import ./scenes { board, passing, send_sheets, signed_in, sit_readme_exam, with_server }

with scenarios
with Keys, keys.KeyChecks = scenes.fake_keys()

const outcome_of_a: Str = """
  \{"candidates":4,"moved":3,"up":2,"down":1,"moves":[\{"from":"pass","to":"fail","candidates":1},\{"from":"fail","to":"pass","candidates":2}]}
  """

fn preview(action: Str, option: Str?) -> Reply {
  query = if option is some(letter) { "&option={letter}" } else { "" }
  board().get("/exams/1/questions/3/preview?action={action}{query}")
}

fn rule(action: Str, option: Str? = none) -> Reply {
  body = json.object().text("action", action).put("option", option).finish()
  board().post("/exams/1/questions/3/ruling", body)
}

fn up_and_down(outcome: Reply) -> (Int, Int) { (outcome.int_at("up"), outcome.int_at("down")) }

fn analysis() -> Reply { board().get("/exams/1/analysis") }

fn expect_keys(in_force: Str, as_set: Str) {
  for shown in [board().get("/exams/1"), analysis()] {
    expect shown.text_at("questions.2.key") == in_force
    expect shown.text_at("questions.2.key_as_set") == as_set
  }
}

fn expect_bad_option(action: Str, option: Str?) {
  for reply in [preview(action, option), rule(action, option)] {
    expect reply.status() == 400 and reply.text_at("field") == "option"
  }
}

test "a preview of a corrected key counts the grades that would move, and alters nothing" {
  with_server(() => {
    _ = sit_readme_exam()
    eve = signed_in("eve", :examiner)
    expect eve.get("/exams/1/questions/3/preview?action=rekey&option=A").body == outcome_of_a
    expect passing() == "CY"
    expect_keys("C", as_set: "C")
  })
}

test "grades, bands, flags and later sheets all follow a corrected key" {
  with_server(() => {
    north = sit_readme_exam()
    before = analysis()
    expect rule("rekey", "A").body == outcome_of_a
    expect passing() == "ANN BO"
    expect_keys("A", as_set: "C")

    after = analysis()
    expect after.json_at("questions.2.flagged") == "false"
    for (shown, sizes) in [(before, [4, 0]), (after, [2, 2])] {
      for band, size in sizes {
        expect shown.int_at("questions.0.bands.{band}.candidates") == size
      }
    }

    expect send_sheets(north, ["ED X BAA", "FAY X AAA"]).status() == 200
    expect passing() == "ANN BO ED"
  })
}

test "the former key can be accepted as a second answer, and restore keeps the corrected one" {
  with_server(() => {
    _ = sit_readme_exam()
    expect rule("rekey", "A").status() == 200
    expect up_and_down(rule("accept", "C")) == (1, 0) and passing() == "ANN BO CY"
    expect up_and_down(rule("restore")) == (0, 1) and passing() == "ANN BO"
    expect_keys("A", as_set: "C")
  })
}

test "a key can go back to the first, which ends a withdrawal" {
  with_server(() => {
    _ = sit_readme_exam()
    expect rule("rekey", "A").status() == 200
    expect rule("withdraw").status() == 200 and passing() == "ANN BO CY"
    expect_keys("A", as_set: "C")

    expect up_and_down(rule("rekey", "C")) == (0, 2) and passing() == "CY"
    expect_keys("C", as_set: "C")
    expect analysis().json_at("questions.2.withdrawn") == "false"
    expect analysis().json_at("questions.2.flagged") == "true"
  })
}

test "correcting a key ends a second answer, even if that becomes the key" {
  with_server(() => {
    _ = sit_readme_exam()
    expect rule("accept", "A").status() == 200
    (key, passes) = each(("A", "ANN BO"), ("B", ""))
    expect rule("rekey", key).status() == 200 and passing() == passes
    expect not board().get("/exams/1").contains("also_accepted")
  })
}

test "the former key is a wrong option like any other" {
  with_server(() => {
    _ = sit_readme_exam()
    expect up_and_down(rule("rekey", "B")) == (0, 1) and passing() == ""
    expect analysis().json_at("questions.2.flagged") == "true"
    expect analysis().json_at("questions.2.preferred_to_key") == `["A","C"]`
  })
}

test "only the board corrects a key, and only to another of the question's options" {
  with_server(() => {
    _ = sit_readme_exam()
    expect_bad_option("rekey", none)
    for option in ["D", "C"] { expect_bad_option("rekey", option) }

    expect rule("rekey", "A").status() == 200
    for action in ["rekey", "accept"] { expect_bad_option(action, "A") }

    eve = signed_in("eve", :examiner)
    expect eve.post("/exams/1/questions/3/ruling", `{"action":"rekey","option":"B"}`).status()
      == 403
    expect passing() == "ANN BO"
  })
}

test "a rekey that names no option isn't told about accepting one" {
  with_server(() => {
    _ = sit_readme_exam()
    for refused in [preview("rekey", none), rule("rekey")] {
      expect refused.status() == 400 and refused.text_at("field") == "option"
      expect not refused.text_at("error").contains("accept")
    }
  })
}

test "a corrected key outlasts a restart, and after the issue another can only be previewed" {
  with_server(() => {
    north = sit_readme_exam()
    expect rule("rekey", "A").status() == 200
    kill()
    start([])

    expect board().post("/exams/1/issue", "").status() == 200
    refused = rule("rekey", "C")
    expect refused.status() == 409 and refused.text_at("code") == "issued"
    expect up_and_down(preview("rekey", "C")) == (1, 2)
    expect passing(north) == "ANN BO"
  })
}
