// Data folders that older servers wrote, which scenes also start from.
import json
import server/scenarios
import ./backups { Backup }
import ./client { answers_on, ask, history_of, totals }
import ./server { device_list }
import ./wire { list_conflicts, read_form }

// The files of a server that had no marks and no count of vacant households. Ann listed Bea and Al
// in h1, moved them both to h2, answered two questions about Al, and listed him again in h3.
pub const data_before_marks = embed "../../test/old-data/"

// The files of a server that had both, but no merges. They hold nine changes, which leave four
// people in four households, and Al's age in conflict.
pub const data_before_merges = embed "../../test/data-before-merges/"

// The files of a server that had merges, but no areas. They hold those nine changes, and then
// versions 10 to 27 of the test in scenes/merges.tests in which merged ids stay one person.
pub const data_before_areas = embed "../../test/data-before-areas/"

pub fn backup_of(folder: [(Str, [u8])]) -> Backup {
  var files = Map.of(folder, ((name, contents)) => ("data/{name}", copy contents))
  files["devices.txt"] = copy device_list.bytes
  Backup { files }
}

// ## What `data_before_areas` holds

// The outcome of version 16.
pub const gus_merged = `{"type":"merged","retired":"gus2","kept":"gus","left":"s/h2","answers":{`
  + `"age":[{"value":"31","device":"bo","version":13}],`
  + `"born":[{"value":"leeds","device":"bo","version":13}],`
  + `"job":[{"value":"smith","device":"bo","version":13}]},"conflicts":["age"]}`

// Checks the census as it stands at version 27, when gus and gus2 both stand for gus3.
pub fn expect_one_gus() {
  expect answers_on("person:gus3")
    == ["age: cy=32", "born? bo=leeds cy=york", "job? ann=smith bo=baker"]
  kept = ask("bo", read_form("person:gus3"))
  expect kept.contains(`"household":"n/h2","questions":`)
  for form in ["person:gus", "person:gus2"] {
    expect ask("bo", read_form(form))
      == kept.replace(`"questions":`, `"merged_into":"gus3","questions":`)
  }

  expect totals() == (7, 2, 6)
  listed = json.parse(ask("sue", list_conflicts()))
  expect listed.at("conflicts")
      .items()
      .map(item => "{item.at("form").text()} {item.at("question").text()}")
    == ["person:al age", "person:gus3 born", "person:gus3 job"]

  expect history_of("person:gus") == [10, 11, 16, 20, 21, 22, 23, 24, 25, 27]
  expect history_of("person:gus2") == [12, 13, 16]
  expect history_of("person:gus3") == [26, 27]
  expect history_of("household:s/h2") == [12, 16, 18, 19]
}

// The versions that belong to the area s/.
pub const south: List<Int> = [10, 11, 12, 13, 16, 18, 19, 20, 21, 22, 23, 24, 25, 27]
