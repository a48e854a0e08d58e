// A finished plan's retags, as a spreadsheet or as JSON, and a report's objects.
import csv
import error
import json { Json }
import server/attachments { File }
import server/exports
import server/http { Request, SignedIn }
import server/sheets
import server/verbs { Verbs }
import ./access
import ./core/snapshot { Epoch, address_text }
import ./retag_file { Row }
import ./state { database, Outcome }

pub fn add_routes(edit router: http.Router<Text>) {
  router.read("GET /teams/:team_id/plans/:id/retags", list_retags)
  router.with(
    exports.long,
    group => group.stream("GET /teams/:team_id/plans/:id/retags.csv", download_retags),
  )
  router.stream("GET /teams/:team_id/plans/:id/report.csv", download_report)
}

fn find_outcome(caller: SignedIn<Text>, request: Request, team_id: Str, id: Str) -> Outcome {
  database.read(request, state => {
    viewer = access.viewer_for(state, caller, team_id)
    _ = viewer.upload(state, id)
    viewer.outcome(state, id) else fail error.conflict("it's still being planned", code: "planning")
  })
}

fn find_retags(caller: SignedIn<Text>, request: Request, team_id: Str, id: Str) -> File {
  outcome = find_outcome(caller, request, team_id, id)
  if outcome.summary is not :planned(_) {
    fail error.conflict("this snapshot has no plan", code: "no_plan")
  }

  outcome.details else panic("a plan has a retag file")
}

const rows_per_batch = 2_000

data SheetQuery is http.Query { epoch: Epoch? }

fn download_retags(
  caller: SignedIn<Text>,
  edit out: http.Stream,
  request: Request,
  team_id: Str,
  id: Str,
  query: SheetQuery,
) {
  file = find_retags(caller, request, team_id, id)
  (first, end) = retag_file.find_rows(file, query.epoch)
  name = if query.epoch is some(epoch) {
    "retags-{id}-epoch-{epoch}.csv"
  } else {
    "retags-{id}.csv"
  }

  exports.send_with(
    database.upload_folder().path,
    caller.id,
    exports.File { name, content_type: sheets.content_type, max_per_caller: 4 },
    spool => {
      var sheet = csv.Writer.for_people(',')
      sheet.write_row(["epoch", "start", "end", "bytes", "old_tag", "new_tag"])
      sheets.add(edit spool, edit sheet)
      for at in first..end by rows_per_batch {
        for row in retag_file.read_rows(file, at, min(at + rows_per_batch, end)) {
          sheet.write_row(cells_of(row))
        }

        sheets.add(edit spool, edit sheet)
      }
    },
    () => access.may_still_read(database.state(), caller, team_id, id),
    edit out,
  )
}

fn cells_of(row: Row) -> [Text; 6] {
  [
    "{row.epoch}",
    address_text(row.start),
    address_text(row.end),
    "{row.bytes()}",
    "{row.old_tag}",
    "{row.new_tag}",
  ]
}

type PageSize = Int where 1 <= it <= 10_000
data RetagsQuery is http.Query { epoch: Epoch?, from: Size = 0, limit: PageSize = 1_000 }
data RetagResponse { epoch: Int, start: Text, end: Text, bytes: Int, old_tag: Int, new_tag: Int }
data RetagsResponse { retags: List<RetagResponse>, next: Int? }
RetagsResponse is Json { writes_null = true }

fn list_retags(
  caller: SignedIn<Text>,
  request: Request,
  team_id: Str,
  id: Str,
  query: RetagsQuery,
) -> RetagsResponse {
  file = find_retags(caller, request, team_id, id)
  (first, end) = retag_file.find_rows(file, query.epoch)
  page_start = min(first + query.from, end)
  page_end = min(page_start + query.limit, end)
  retags = retag_file.read_rows(file, page_start, page_end).map(row => RetagResponse {
    epoch: row.epoch,
    start: address_text(row.start),
    end: address_text(row.end),
    bytes: row.bytes(),
    old_tag: row.old_tag,
    new_tag: row.new_tag,
  })

  RetagsResponse { retags, next: if page_end < end { page_end - first } else { none } }
}

fn download_report(
  caller: SignedIn<Text>,
  edit out: http.Stream,
  request: Request,
  team_id: Str,
  id: Str,
) {
  outcome = find_outcome(caller, request, team_id, id)
  if outcome.summary is not :infeasible(_) {
    fail error.conflict("this snapshot has no report", code: "no_report")
  }

  file = outcome.details else panic("a report has a file of its objects")
  attachments.send(
    request,
    database.upload_folder(),
    file,
    sheets.content_type,
    "report-{id}.csv",
    edit out,
  )
}
