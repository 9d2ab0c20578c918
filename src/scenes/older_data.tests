// What an older server saved is brought up to date, and all that it told devices stays true.
import codec
import sha256
import server/scenarios { send_sigterm, set_disk_fault, start }
import ../testing/backups { put_back, restore }
import ../testing/client { area, ask, is_welcomed, totals, upload }
import ../testing/old_folders {
  backup_of, data_before_areas, data_before_marks, data_before_merges, expect_one_gus, gus_merged,
  south,
}
import ../testing/server { restart_after_power_loss, with_server }
import ../testing/wire {
  answer, is_ack, items, mark_of, merge, outcome, pull, push, rejected, roster, split, versions,
}

with scenarios

test "data from an older server opens, and takes new changes" {
  with_server(() => {
    restore(backup_of(data_before_marks))
    expect ask("ann", push(5, roster("h1", ["cy"])))
      .starts_with(`{"type":"ack","seq":5,"version":5,`)
    restart_after_power_loss()
    expect versions(ask("bo", pull(0))) == [1, 2, 3, 4, 5]
  })
}

test "older data gives the same marks however often it's restored, and whatever fails as it opens" {
  set_time_limit(120s)
  with_server(() => {
    restore(backup_of(data_before_marks))
    mark = mark_of(ask("bo", pull(0)))

    // Tablets hold such marks, so the way that an entry is hashed must never change.
    expect mark == "4-57ea64a943ea38353729f9f21892422e608f7986ec6c8ae7fe58f729702f3f37"
    expect is_ack(ask("ann", push(5, roster("h1", ["cy"]))))
    later = mark_of(ask("bo", pull(0)))
    expect is_welcomed("bo", mark)

    put_back(backup_of(data_before_marks))
    simulate(() => start([]))
    restart_after_power_loss()
    expect is_welcomed("bo", mark) and not is_welcomed("bo", later)
  })
}

test "older data's vacant households are counted, whatever fails as it opens" {
  set_time_limit(120s)
  with_server(() => {
    put_back(backup_of(data_before_marks))
    simulate(() => start([]))
    restart_after_power_loss()
    expect [totals(), totals("h1"), totals("h2")] == [(3, 2, 2), (1, 1, 0), (1, 0, 2)]
    expect is_ack(ask("ann", push(5, split("h2", "h3", ["al"]))))
    expect totals() == (3, 1, 2)
  })
}

test "data that's up to date opens on a full disk" {
  with_server(() => {
    restore(backup_of(data_before_marks))
    mark = mark_of(ask("bo", pull(0)))
    send_sigterm()
    set_disk_fault(:full, optional: true)
    start([])
    expect is_welcomed("bo", mark) and totals() == (3, 2, 2)
  })
}

test "marks and acknowledgments from before merges stay good" {
  with_server(() => {
    restore(backup_of(data_before_merges))
    for _ in 0..2 {
      expect is_welcomed("bo", "9-e0bc86ad37a4ffaceaa2465b61b5f746bb1bca4b3f775558cfd3e6d8262a1fac")
      expect ask("cy", push(3, split("n/h1", "n/h2", ["eli"])))
        == `{"type":"ack","seq":3,"version":5,"outcome":{"type":"moved"}}`
      expect items(ask("bo", pull(0)), "deltas")[..9].map(delta => outcome(delta)) == [
        `{"type":"listed","added":["al"],"elsewhere":[]}`,
        `{"type":"answered","replaced":{},"conflicts":[]}`,
        `{"type":"answered","replaced":{},"conflicts":["age"]}`,
        `{"type":"listed","added":["dee","eli"],"elsewhere":[]}`,
        `{"type":"moved"}`,
        rejected("not_an_occupant"),
        `{"type":"listed","added":[],"elsewhere":[{"person":"eli","household":"n/h2"}]}`,
        `{"type":"moved"}`,
        `{"type":"listed","added":["fay"],"elsewhere":[]}`,
      ]
      expect versions(ask("bo", pull(0, "person:eli"))) == [4, 5, 8]

      expect is_ack(ask("ann", push(2, split("h1", "h2", ["al"]))))
      restart_after_power_loss()
    }
  })
}

test "marks, acknowledgments and pulls from before areas stay good" {
  with_server(() => {
    restore(backup_of(data_before_areas))
    for _ in 0..2 {
      expect is_welcomed(
        "bo",
        "27-76d623c968fc3d12d9971ebba9224511c2f91872fe30540775bdd6c7c1799412",
      )
      expect ask("sue", push(2, merge("gus2", "gus")))
        == `{"type":"ack","seq":2,"version":16,"outcome":` + gus_merged + "}"

      // This is the hash of that server's own reply.
      expect codec.hex(sha256.sha256(ask("bo", pull(0))))
        == "14b3fc0b74b26f6bfb9196ab2002a8cdf279d960aaf9ad65ad6bf9bbabc40526"
      expect_one_gus()
      restart_after_power_loss()
    }
  })
}

test "older data's areas are the same, whatever fails as it opens" {
  set_time_limit(120s)
  with_server(() => {
    put_back(backup_of(data_before_areas))
    simulate(() => start([]))
    restart_after_power_loss()
    _ = upload("bo", answer("person:hal", 0, [("age", "5")]))
    expect area("s/") == (south + [28], 28)
  })
}
