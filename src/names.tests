// The names of pens, hatcheries and accounts.
import json
import keys
import sql
import server/db { Schema }
import server/scenarios { Reply }
import server/test_db
import ./database
import ./main
import ./testing/events { last_harvest, stocking }
import ./testing/scenes { manager, record, with_server }

with scenarios, Keys, keys.KeyChecks = scenes.fake_keys()

const named_paths: List<Text> = ["/pens", "/hatcheries", "/accounts"]

fn add_named(path: Str, name: Str) -> Reply {
  body = json.object().text("name", name)
  manager().post(path, match path {
    "/pens" => body.int("limit_kg", 100).finish()
    "/accounts" => body.text("role", "hand").finish()
    else => body.finish()
  })
}

test "a name of nothing but white space is refused as an empty one is" {
  with_server(() => {
    for path in named_paths {
      empty = add_named(path, "")
      for name in ["  ", "\t\r\n", "\u{85}\u{a0}\u{3000}"] {
        blank = add_named(path, name)
        expect blank.status() == 400 and blank.text_at("error") == empty.text_at("error")
      }

      expect add_named(path, "North 2").status() == 201
    }
  })
}

test "a blank name that's already stored still shows" {
  stored: List<Sql> = [
    "insert into pen (name, limit_kg) values (' ', 100)",
    "insert into hatchery (name) values (' ')",
    "insert into account (name, role) values (' ', 'hand')",
  ]
  test_db.run(main.main, database.Migrations.steps, inserts: stored, () => {
    for event in [stocking(1, 10, 1), last_harvest(1, 10, 2), stocking(1, 1000, 200)] {
      _ = record(event)
    }

    for path in named_paths + ["/pens/1", "/warnings", "/hatcheries/comparison"] {
      expect manager().get(path).body.contains(`"name":" "`)
    }
  })
}
