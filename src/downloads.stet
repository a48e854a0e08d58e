// A finished plan's retags, as a spreadsheet or as JSON, and a report's objects.
import csv
import error
import json { Json }
import server/attachments
import server/http { Request, Response, SignedIn }
import server/sheets
import server/verbs { Verbs }
import ./access { Viewer }
import ./core/snapshot { Epoch, address_text }
import ./retag_rows { Row }
import ./state { database, Outcome, State }

pub fn add_routes(edit router: http.Router<Text>) {
  router.read("GET /teams/:team_id/plans/:id/retags", list_retags)
  large_sheet = http.Options { cpu: 10s, memory: 512 << 20 }
  router.with(
    large_sheet,
    group => group.read("GET /teams/:team_id/plans/:id/retags.csv", download_retags),
  )
  router.stream("GET /teams/:team_id/plans/:id/report.csv", download_report)
}

fn find_outcome(state: State, viewer: Viewer, id: Str) -> Outcome {
  _ = viewer.upload(state, id)
  viewer.outcome(state, id) else fail error.conflict("it's still being planned", code: "planning")
}

// Returns where the rows that were asked for begin and end.
fn find_retags(state: State, viewer: Viewer, id: Str, epoch: Epoch?) -> (Int, Int) {
  :planned(plan) = find_outcome(state, viewer, id).summary
    else fail error.conflict("this snapshot has no plan", code: "no_plan")

  retag_rows.find_rows(epoch, plan.object_count, number => viewer.retag_batch(state, id, number))
}

data SheetQuery is http.Query { epoch: Epoch? }

fn download_retags(
  caller: SignedIn<Text>,
  request: Request,
  team_id: Str,
  id: Str,
  query: SheetQuery,
) -> Response {
  database.read(request, state => {
    viewer = access.viewer_for(state, caller, team_id)
    (first, end) = find_retags(state, viewer, id, query.epoch)
    var sheet = csv.Writer.for_people(',')
    sheet.write_row(["epoch", "start", "end", "bytes", "old_tag", "new_tag"])
    retag_rows.each_row(
      first,
      end,
      number => viewer.retag_batch(state, id, number),
      row => sheet.write_row(cells_of(row)),
    )

    suffix = if query.epoch is some(epoch) { "-epoch-{epoch}" } else { "" }
    sheets.download("retags-{id}{suffix}.csv", sheet)
  })
}

fn cells_of(row: Row) -> [Text; 6] {
  [
    "{row.epoch}",
    address_text(row.start),
    address_text(row.end),
    "{row.bytes()}",
    "{row.old_tag}",
    "{row.new_tag}",
  ]
}

type PageSize = Int where 1 <= it <= 10_000
data RetagsQuery is http.Query { epoch: Epoch?, from: Size = 0, limit: PageSize = 1_000 }
data RetagResponse { epoch: Int, start: Text, end: Text, bytes: Int, old_tag: Int, new_tag: Int }
data RetagsResponse { retags: List<RetagResponse>, next: Int? }
RetagsResponse is Json { writes_null = true }

fn list_retags(
  caller: SignedIn<Text>,
  request: Request,
  team_id: Str,
  id: Str,
  query: RetagsQuery,
) -> RetagsResponse {
  database.read(request, state => {
    viewer = access.viewer_for(state, caller, team_id)
    (first, end) = find_retags(state, viewer, id, query.epoch)
    page_start = min(first + query.from, end)
    page_end = min(page_start + query.limit, end)
    var retags = List<RetagResponse>()
    retag_rows.each_row(
      page_start,
      page_end,
      number => viewer.retag_batch(state, id, number),
      row => retags.push(describe(row)),
    )
    RetagsResponse { retags, next: if page_end < end { page_end - first } else { none } }
  })
}

fn describe(row: Row) -> RetagResponse {
  RetagResponse {
    epoch: row.epoch,
    start: address_text(row.start),
    end: address_text(row.end),
    bytes: row.bytes(),
    old_tag: row.old_tag,
    new_tag: row.new_tag,
  }
}

fn download_report(
  caller: SignedIn<Text>,
  edit out: http.Stream,
  request: Request,
  team_id: Str,
  id: Str,
) {
  file = database.read(request, state => {
    find_outcome(state, access.viewer_for(state, caller, team_id), id).report_csv
      else fail error.conflict("this snapshot has no report", code: "no_report")
  })

  attachments.send(
    request,
    database.upload_folder(),
    file,
    sheets.content_type,
    "report-{id}.csv",
    edit out,
  )
}
