import server/scenarios { Reply, kill, start }
import ./client { finished, sign_up, upload, with_team }

with scenarios

// Returns the rows below the header, each with its cells joined by spaces.
fn rows_of(reply: Reply) -> List<Text> {
  expect reply.status() == 200 and reply.header("content-type").starts_with("text/csv")
  csv.rows(reply.body, ',')[1..].map(row => row.join(" "))
}

test "a plan downloads whole or an epoch at a time, also after a crash" {
  with_team((ann, team) => {
    plan = upload(ann, team)
    _ = finished(ann, plan)
    kill()
    start([])

    whole = ann.get("{plan}/retags.csv")
    expect csv.rows(whole.body, ',')[0] == ["epoch", "start", "end", "bytes", "old_tag", "new_tag"]
    rows = rows_of(whole)
    expect rows == [
      "1 0x1000 0x1040 64 3 4",
      "1 0x1040 0x1060 32 3 5",
      "2 0x1060 0x10c0 96 7 8",
      "3 0x2000 0x2030 48 15 1",
    ]

    for epoch in 1..=4 {
      expect rows_of(ann.get("{plan}/retags.csv?epoch={epoch}"))
        == rows.filter(row => row.starts_with("{epoch} "))
    }

    expect ann.get("{plan}/retags.csv?epoch=0").status() == 400
    expect ann.get("{plan}/report.csv").status() == 409
    expect sign_up("bo").get("{plan}/retags.csv").status() == 404
  })
}

test "retags come as JSON in pages" {
  with_team((ann, team) => {
    plan = upload(ann, team)
    _ = finished(ann, plan)
    first = ann.get("{plan}/retags?limit=3")
    expect first.int_at("retags.size") == 3 and first.int_at("next") == 3

    last = `{"retags":[{"epoch":3,"start":"0x2000","end":"0x2030","bytes":48,"old_tag":15,"new_tag":1}],"next":null}`
    expect ann.get("{plan}/retags?from=3").body == last
    expect ann.get("{plan}/retags?epoch=3").body == last
    expect ann.get("{plan}/retags?epoch=1&from=1").text_at("retags.0.start") == "0x1040"
    expect ann.get("{plan}/retags?epoch=1&from=9").int_at("retags.size") == 0
  })
}

test "an empty heap has an empty plan" {
  with_team((ann, team) => {
    plan = upload(ann, team, "start,end,tag,age\n")
    expect finished(ann, plan).text_at("status") == "planned"
    expect rows_of(ann.get("{plan}/retags.csv")).is_empty()
    expect ann.get("{plan}/retags?epoch=1").int_at("retags.size") == 0
  })
}

test "an infeasible snapshot has its report's objects to download, and no retags" {
  with_team((ann, team) => {
    plan = upload(ann, team, budget_bytes: 100, max_age: 2)
    expect finished(ann, plan).text_at("report.explanation")
      == "4 objects (240 bytes) must be retagged by epoch 2, but the budget allows 200 bytes by then."

    expect rows_of(ann.get("{plan}/report.csv")) == [
      "0x1000 0x1040 64 3 0",
      "0x1040 0x1060 32 3 0",
      "0x1060 0x10c0 96 7 1",
      "0x2000 0x2030 48 15 0",
    ]

    expect sign_up("bo").get("{plan}/report.csv").status() == 404
    expect ann.get("{plan}/retags.csv").status() == 409 and ann.get("{plan}/retags").status() == 409
  })
}
