import keys
import tasks
import server/scenarios { TestClient, kill, start, wait }
import server/test_db
import ./database { Migrations }
import ./main
import ./scenes { add_account, add_reservoir, enter, with_server }

with scenarios
with Keys, keys.KeyChecks = scenes.test_keys()

// Runs a scene that has reservoir 1, and is given an operator and a hydrologist.
fn with_reservoir(scene: fn(TestClient, TestClient)) {
  with_server(() => {
    hydrologist = add_account("hana", :hydrologist)
    _ = add_reservoir(hydrologist, "High Tarn")
    scene(add_account("omar", :operator), hydrologist)
  })
}

const path: Str = "/reservoirs/1/readings"

test "a reading can be corrected or withdrawn, one value at a time" {
  with_reservoir((operator, _) => {
    expect enter(operator, 1, `{"day":"2027-03-01","level_mm":450,"inflow_m3":7}`).status() == 204
    expect enter(operator, 1, `{"day":"2027-03-01","level_mm":540}`).status() == 204
    expect operator.get(path).int_at("items.0.level_mm") == 540
    expect operator.get(path).int_at("items.0.inflow_m3") == 7
    expect operator.get(path).int_at("items.0.entered_by") == 3

    expect enter(operator, 1, `{"day":"2027-03-01","level_mm":null}`).status() == 204
    expect operator.get(path).json_at("items.0.level_mm") == "null"
    expect enter(operator, 1, `{"day":"2027-03-01","inflow_m3":null}`).status() == 204
    expect operator.get(path).int_at("items.size") == 0
  })
}

test "a batch that's sent again doesn't put its sender's name on a reading" {
  with_reservoir((operator, _) => {
    entry = `{"day":"2027-03-01","level_mm":450}`
    expect enter(operator, 1, entry).status() == 204
    expect enter(add_account("olga", :operator), 1, entry).status() == 204
    expect operator.get(path).int_at("items.0.entered_by") == 3
  })
}

test "a batch with one bad entry saves nothing" {
  with_reservoir((operator, _) => {
    good = `{"day":"2027-02-01","level_mm":450},`
    for (bad, code) in [
      (`{"day":"2027-03-02","level_mm":450}`, "future_day"),
      (`{"day":"2027-02-01","inflow_m3":1}`, "repeated_day"),
      (`{"day":"2027-02-02","level_mm":1101}`, "above_table"),
      (`{"day":"2027-02-02","level_mm":450,"estimated_level_mm":1101}`, "above_table"),
      (`{"day":"2027-02-02","level_mm":1101,"estimated_level_mm":450}`, "above_table"),
    ] {
      refused = enter(operator, 1, good + bad)
      expect refused.text_at("code") == code and refused.text_at("field") == "readings[1]"
    }

    expect enter(operator, 1, good + `{"day":"1899-12-31","inflow_m3":1}`).status() == 400
    expect enter(operator, 1, good + `{"day":"2027-02-02","inflow_m3":-1}`).status() == 400
    expect enter(operator, 1, good + `{"day":"2027-02-02","inflow_m3":1.5}`).status() == 400
    expect operator.get(path).int_at("items.size") == 0
  })
}

test "a level or an estimate needs a table, but may be below its lowest point" {
  with_reservoir((operator, hydrologist) => {
    field = each("level_mm", "estimated_level_mm")
    entry = json.object().put("day", "2027-02-01").put(field, -900).finish()
    expect enter(operator, 1, entry).status() == 204
    expect enter(operator, 9, entry).status() == 404
    expect hydrologist.delete("/reservoirs/1/tables/1900-01-01").status() == 204
    expect enter(operator, 1, entry).text_at("code") == "no_table"
  })
}

test "a level, an estimate and an inflow that are entered at once are all kept" {
  with_reservoir((operator, _) => {
    operators = [operator, add_account("olga", :operator), add_account("otto", :operator)]
    entries = [
      `{"day":"2027-03-01","level_mm":450}`,
      `{"day":"2027-03-01","estimated_level_mm":400}`,
      `{"day":"2027-03-01","inflow_m3":7}`,
    ]

    expect tasks.map_index(3, i => enter(operators[i], 1, entries[i]).status()) == [204, 204, 204]
    expect operator.get(path).int_at("items.0.level_mm") == 450
    expect operator.get(path).int_at("items.0.estimated_level_mm") == 400
    expect operator.get(path).int_at("items.0.inflow_m3") == 7
  })
}

test "readings are listed in order of day, a page at a time" {
  with_reservoir((operator, _) => {
    entries = [4, 2, 1, 3].map(n => `{"inflow_m3":1,"day":"2027-02-0` + "{n}" + `"}`)
    expect enter(operator, 1, entries.join(",")).status() == 204
    query = "{path}?from=2027-02-02&to=2027-02-03&limit=1"
    first = operator.get(query)
    second = operator.get("{query}&after={first.text_at("next")}")
    expect first.text_at("items.0.day") == "2027-02-02"
    expect second.text_at("items.0.day") == "2027-02-03" and not second.body.contains("next")
  })
}

test "each reservoir keeps and lists its own readings" {
  scenes.with_zone(team => {
    team.fill("2027-03-01", "2027-03-01", 450)
    expect enter(team.operator, 2, `{"day":"2027-03-01","level_mm":900}`).status() == 204
    listed = team.viewer.get(path)
    expect listed.int_at("items.size") == 1 and listed.int_at("items.0.level_mm") == 450
  })
}

test "today is the authority's day, and not UTC's" {
  with_reservoir((operator, _) => {
    entry = `{"day":"2027-03-02","level_mm":450}`
    wait(7h)
    expect enter(operator, 1, entry).text_at("code") == "future_day"
    kill()
    start(["TZ=JST-9"])
    expect enter(operator, 1, entry).status() == 204
  })
}

test "a reading that an older build saved carries on, and can be given an estimate" {
  older_steps = Migrations.steps[..13]  // Those before "add_estimated_level".
  add_lake: Sql = "insert into reservoir (name) values ('High Tarn')"
  add_reading: Sql = "insert into reading values (1, '2027-02-01', 450, 7, 1)"
  test_db.run(main.main, older_steps, inserts: [add_lake, add_reading], () => {
    operator = add_account("omar", :operator)
    expect operator.get(path).contains(`"level_mm":450,"estimated_level_mm":null,"inflow_m3":7`)

    hydrologist = add_account("hana", :hydrologist)
    expect hydrologist.put("/reservoirs/1/tables/2000-01-01", scenes.simple_table).status() == 200
    expect enter(operator, 1, `{"day":"2027-02-01","estimated_level_mm":400}`).status() == 204
    expect operator.get(path).contains(`"level_mm":450,"estimated_level_mm":400,"inflow_m3":7`)
  })
}

// What an entry says of one value. There are few of each, so that entries often repeat.
table Given | value: Int?? {
  left_out  | none
  withdrawn | some(none)
  zero      | some(some(0))
  one       | some(some(1))
}

type OneOfTwo = Int where 0 <= it <= 1
data Edit { operator: OneOfTwo, days: [(Given, Given, Given); 2] }
type Edits = List<Edit> where 3 <= it.size <= 8

data Sent is Json { day: Text, level_mm: Int??, estimated_level_mm: Int??, inflow_m3: Int?? }

data Listed is Json {
  level_mm: Int?,
  estimated_level_mm: Int?,
  inflow_m3: Int?,
  entered_by: Int,
  entered_at: Moment,
}

fn listed_on(client: TestClient, day: Str) -> Listed? {
  json.decode<List<Listed>>(client.get("{path}?from={day}&to={day}").json_at("items")).first()
}

test "a reading has the values last given, and names whoever last changed them" (edits: Edits) {
  set_time_limit(5m)
  with_reservoir((omar, _) => {
    operators = [omar, add_account("olga", :operator)]
    days = ["2027-02-01", "2027-02-02"]
    for change in edits {
      before = days.map(day => listed_on(omar, day))
      entries = List.filled_by(2, i => {
        (level, estimate, inflow) = change.days[i]
        Sent {
          day: days[i],
          level_mm: level.value,
          estimated_level_mm: estimate.value,
          inflow_m3: inflow.value,
        }
      })

      batch = json.object().put("readings", entries).finish()
      expect operators[change.operator].patch(path, batch).status() == 204
      for i, sent in entries {
        (was, now) = (before[i], listed_on(omar, sent.day))
        expect now?.level_mm == (sent.level_mm else was?.level_mm)
        expect now?.estimated_level_mm == (sent.estimated_level_mm else was?.estimated_level_mm)
        expect now?.inflow_m3 == (sent.inflow_m3 else was?.inflow_m3)
        if now?.level_mm == was?.level_mm
            and now?.estimated_level_mm == was?.estimated_level_mm
            and now?.inflow_m3 == was?.inflow_m3 {
          expect now == was
        } else if now is some(saved) {
          expect saved.entered_by == 3 + change.operator
        }
      }
    }
  })
}

test "while the database is down a reading gets 503, and afterward it can be entered" {
  with_reservoir((operator, _) => {
    entry = `{"day":"2027-03-01","level_mm":450}`
    scenarios.set_peer("sql", :down)
    expect enter(operator, 1, entry).status() == 503
    scenarios.set_peer("sql", :ok)
    wait(1m)
    expect operator.get(path).int_at("items.size") == 0
    expect enter(operator, 1, entry).status() == 204
  })
}
