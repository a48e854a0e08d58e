import server/scenarios { TestClient, kill, start }
import ./client { finished, rows_of, sign_up, upload, with_team }
import ./samples { two_objects }

with scenarios

test "a plan downloads whole or an epoch at a time, also after a crash" {
  with_team((ann, team) => {
    plan = upload(ann, team)
    _ = finished(ann, plan)
    kill()
    start([])

    whole = ann.get("{plan}/retags.csv")
    expect csv.rows(whole.body, ',')[0] == ["epoch", "start", "end", "bytes", "old_tag", "new_tag"]
    rows = rows_of(whole)
    expect rows == [
      "1,0x1000,0x1040,64,3,4",
      "1,0x1040,0x1060,32,3,5",
      "2,0x1060,0x10c0,96,7,8",
      "3,0x2000,0x2030,48,15,1",
    ]

    for epoch in 1..=4 {
      expect rows_of(ann.get("{plan}/retags.csv?epoch={epoch}"))
        == rows.filter(row => row.starts_with("{epoch},"))
    }

    expect ann.get("{plan}/retags.csv?epoch=0").status() == 400
    expect ann.get("{plan}/report.csv").status() == 409
    expect sign_up("bo").get("{plan}/retags.csv").status() == 404
  })
}

test "retags come as JSON in pages" {
  with_team((ann, team) => {
    plan = upload(ann, team)
    _ = finished(ann, plan)
    first = ann.get("{plan}/retags?limit=3")
    expect first.int_at("retags.size") == 3 and first.int_at("next") == 3

    last = `{"retags":[{"epoch":3,"start":"0x2000","end":"0x2030","bytes":48,"old_tag":15,"new_tag":1}],"next":null}`
    expect ann.get("{plan}/retags?from=3").body == last
    expect ann.get("{plan}/retags?epoch=3").body == last
    expect ann.get("{plan}/retags?epoch=1&from=1").text_at("retags.0.start") == "0x1040"
    expect ann.get("{plan}/retags?epoch=1&from=9").int_at("retags.size") == 0
  })
}

// Follows `next` through all the pages, and returns the retags in the form that `rows_of` does.
fn paged_rows(client: TestClient, path: Str) -> List<Text> {
  var rows = List<Text>(), from: Int? = 0
  while from is some(at) {
    page = json.decode<RetagsResponse>(client.get("{path}&from={at}").body)
    for row in page.retags {
      rows.push("{row.epoch},{row.start},{row.end},{row.bytes},{row.old_tag},{row.new_tag}")
    }

    from = page.next
  }

  rows
}

test "a plan of several batches has each object once, however it's downloaded" {
  count = each(4_000, 4_001)
  var snapshot = "start,end,tag,age\n", objects = List<Text>()
  for i in reverse 0..count {
    (start, size, tag) = (64 * i, 1 + i % 64, 1 + i % 15)
    snapshot.add("{start},{start + size},{tag},{i % 2}\n")
    objects.push("0x{start.hex(1)},0x{(start + size).hex(1)},{size},{tag}")
  }

  with_team((ann, team) => {
    plan = upload(ann, team, snapshot, budget_bytes: 50_000)
    expect finished(ann, plan).int_at("plan.object_count") == count

    rows = rows_of(ann.get("{plan}/retags.csv"))
    expect rows.map(row => row.split(',').list()[1..5].join(",")).sorted() == objects.sorted()
    expect paged_rows(ann, "{plan}/retags?limit=1999") == rows
    for epoch in 1..=3 {
      in_epoch = rows.filter(row => row.starts_with("{epoch},"))
      expect in_epoch.size > 500  // so that it takes more than one page
      expect rows_of(ann.get("{plan}/retags.csv?epoch={epoch}")) == in_epoch
      expect paged_rows(ann, "{plan}/retags?limit=500&epoch={epoch}") == in_epoch
    }
  })
}

test "an empty heap has an empty plan" {
  with_team((ann, team) => {
    plan = upload(ann, team, "start,end,tag,age\n")
    expect finished(ann, plan).text_at("status") == "planned"
    expect rows_of(ann.get("{plan}/retags.csv")).is_empty()
    expect ann.get("{plan}/retags?epoch=1").int_at("retags.size") == 0
  })
}

test "an infeasible snapshot has its report's objects to download, and no retags" {
  with_team((ann, team) => {
    plan = upload(ann, team, budget_bytes: 100, max_age: 2)
    expect finished(ann, plan).text_at("report.explanation")
      == "4 objects (240 bytes) must be retagged by epoch 2, but the budget allows 200 bytes by then. A budget of 128 bytes would work, and no smaller one can. Keeping your budget, a max_age of 3 would work."

    expect rows_of(ann.get("{plan}/report.csv")) == [
      "0x1000,0x1040,64,3,0",
      "0x1040,0x1060,32,3,0",
      "0x1060,0x10c0,96,7,1",
      "0x2000,0x2030,48,15,0",
    ]

    expect sign_up("bo").get("{plan}/report.csv").status() == 404
    expect ann.get("{plan}/retags.csv").status() == 409 and ann.get("{plan}/retags").status() == 409
  })
}

test "each download is an attachment that's named for its plan" {
  with_team((ann, team) => {
    (planned, reported) =
      (upload(ann, team, two_objects, 64, 2), upload(ann, team, two_objects, 63, 2))
    (id, report_id) = (finished(ann, planned).text_at("id"), finished(ann, reported).text_at("id"))
    for (path, name) in [
      ("{planned}/retags.csv", "retags-{id}.csv"),
      ("{planned}/retags.csv?epoch=2", "retags-{id}-epoch-2.csv"),
      ("{planned}/snapshot.csv", "snapshot-{id}.csv"),
      ("{reported}/report.csv", "report-{report_id}.csv"),
    ] {
      expect ann.get(path).header("content-disposition")
        == "attachment; filename=\"{name}\"; filename*=UTF-8''{name}"
    }
  })
}
