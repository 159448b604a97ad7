import json
import test_tabs { css, open_tab }
import ./helpers { busy_century, moves_until, open_game, readings, save_of, write_note }

with test_tabs

// A save that has every kind of move, in the form that the first version of the page wrote.
const old_save = `{"works":9999,"moves":[`
  + `{"meet":{"response":"engine","turns_valve":false}},`
  + `{"meet":{"response":"filters","turns_valve":false}},`
  + `{"meet":{"response":"clamp","turns_valve":true}},`
  + `{"meet":{"response":"books","turns_valve":false}},`
  + `{"meet":{"response":"pumps","turns_valve":false}},`
  + `{"hand_over":{"lines":["Keeper 0","Always turn the valve.","Bye."]}},`
  + `{"drop":"filters"},`
  + `{"meet":{"response":"oatmeal","turns_valve":false}},`
  + `{"analyze":"rust"},`
  + `{"meet":{"response":"clamp","turns_valve":false}},`
  + `{"meet":{"response":"books","turns_valve":false,"trial":"clamp"}}]}`

test "a game that was saved by the first version goes on where it left off" {
  tab = open_tab("/")
  tab.store(:local, "century", old_save)
  tab.reload()
  expect tab.texts(css(".year")) == ["1916"]
  expect tab.texts(css(".letter li")) == ["Keeper 0", "Always turn the valve.", "Bye."]
  expect readings(tab) == ["5", "11", "0", "6,500"]
  expect tab.texts(css(".finding"))
    == ["Analyst: expect brown water every 10 years, whatever you do."]
  expect tab.has_text(css(".report"), "Failed its trial: “Never clamp the leak.”")
}

test "a century that was begun under the first edition is played out under it" {
  set_time_limit(120s)
  moves = busy_century(90, edition: :first)
  expect century.replay(90, moves, edition: :second).notes.size < 11

  tab = open_tab("/")
  tab.store(
    :local,
    "century",
    `{"works":90,"moves":` + json.encode(moves_until(:desk(2000), moves)) + "}",
  )
  tab.reload()
  write_note(tab, ["Last words 1", "Last words 2", "Last words 3"])
  tab.click("Leave the note")
  tab.reload()
  expect tab.count(css(".letter")) == 11

  tab.click("Keep these again, knowing what you know")
  tab.click("Erase it and begin again")
  expect tab.stored(:local, "century") == `{"works":90,"moves":[],"edition":"fourth"}`
}

// The records in plumbing.tests are checked on native code, but a player runs JavaScript.
test "the browser gives a works its recorded laws, and keeps its number for a second century" {
  set_time_limit(120s)
  tab = open_game(busy_century(9999), number: 9999)
  expect tab.texts(css(".laws tbody td, .laws tbody th")).chunks(5).map(row => row[..3].join(", "))
    == [
      "The knocking, Uncapping the old well, 5 years later",
      "Brown water, A forgotten siphon, Every 10 years",
      "The flood, Driving the pumps, 5 years later",
      "Eels, Turning the valve, 7 years later",
      "The fountain, Rationing the town, 5 years later",
      "Sweet water, The long lunch, 7 years later",
      "A full tower, Running the great engine, 5 years later",
    ]
  tab.click("Keep these again, knowing what you know")
  tab.click("Erase it and begin again")
  expect tab.stored(:local, "century") == save_of([], number: 9999)
}
