// A finished plan's retags, as a spreadsheet or as JSON, and a report's objects.
import csv
import error
import json { Json }
import server/attachments
import server/http { Request, Response, SignedIn }
import server/private_rows { Private }
import server/sheets
import server/verbs { Verbs }
import ./access { Viewer }
import ./core/policy { Epoch }
import ./core/snapshot { address_text }
import ./retag_rows { Page, Row, Selection }
import ./state { database, Outcome, State }

pub fn add_routes(edit router: http.Router<Text>) {
  router.read("GET /teams/:team_id/plans/:id/retags", list_retags)
  large_sheet = http.Options { cpu: 10s, memory: 512 << 20 }
  router.with(
    large_sheet,
    group => group.read("GET /teams/:team_id/plans/:id/retags.csv", download_retags),
  )
  router.stream("GET /teams/:team_id/plans/:id/report.csv", download_report)
}

fn find_outcome(state: State, viewer: Viewer, id: Str) -> Outcome {
  _ = viewer.upload(state, id)
  viewer.outcome(state, id) else fail error.conflict("it's still being planned", code: "planning")
}

fn read_retags(state: State, viewer: Viewer, id: Str, wanted: Selection) -> Page {
  // A plan's saved rows are never refused, and each page has just the ones that were asked for.
  claim every rows: List<Row> {
    if state.has_retags(viewer.key(id), rows) {
      succeeds and retag_rows.is_page_of(result, rows, wanted)
    }
  }

  :planned(plan) = find_outcome(state, viewer, id).summary
    else fail error.conflict("this snapshot has no plan", code: "no_plan")

  retag_rows.read_page(plan.object_count, wanted, number => viewer.retag_batch(state, id, number))
}

data SheetQuery is http.Query { epoch: Epoch? }

fn download_retags(
  caller: SignedIn<Text>,
  request: Request,
  team_id: Str,
  id: Str,
  query: SheetQuery,
) -> Response {
  database.read(request, state => {
    viewer = access.viewer_for(state, caller, team_id)
    page = read_retags(state, viewer, id, Selection { epoch: query.epoch })
    var sheet = csv.Writer.for_people(',')
    sheet.write_row(["epoch", "start", "end", "bytes", "old_tag", "new_tag"])
    for row in page.rows { sheet.write_row(cells_of(row)) }

    suffix = if query.epoch is some(epoch) { "-epoch-{epoch}" } else { "" }
    sheets.download("retags-{id}{suffix}.csv", sheet)
  })
}

fn cells_of(row: Row) -> [Text; 6] {
  [
    "{row.epoch}",
    address_text(row.start),
    address_text(row.end),
    "{row.bytes()}",
    "{row.old_tag}",
    "{row.new_tag}",
  ]
}

type PageSize = Int where 1 <= it <= 10_000
data RetagsQuery is http.Query { epoch: Epoch?, from: Size = 0, limit: PageSize = 1_000 }
data RetagResponse { epoch: Int, start: Text, end: Text, bytes: Int, old_tag: Int, new_tag: Int }
data RetagsResponse { retags: List<RetagResponse>, next: Int? }
RetagsResponse is Json { writes_null = true }

fn list_retags(
  caller: SignedIn<Text>,
  request: Request,
  team_id: Str,
  id: Str,
  query: RetagsQuery,
) -> RetagsResponse {
  database.read(request, state => {
    viewer = access.viewer_for(state, caller, team_id)
    wanted = Selection { epoch: query.epoch, from: query.from, limit: query.limit }
    page = read_retags(state, viewer, id, wanted)
    RetagsResponse { retags: page.rows.map(describe), next: page.next }
  })
}

fn describe(row: Row) -> RetagResponse {
  RetagResponse {
    epoch: row.epoch,
    start: address_text(row.start),
    end: address_text(row.end),
    bytes: row.bytes(),
    old_tag: row.old_tag,
    new_tag: row.new_tag,
  }
}

fn download_report(
  caller: SignedIn<Text>,
  edit out: http.Stream,
  request: Request,
  team_id: Str,
  id: Str,
) {
  // What's sent is this plan's own report, and the caller is in its team.
  claim before attachments.send(_, _, sent, _, _, _) {
    any access.viewer_for(state, _, _) returned _ {
      state.is_member(caller.id, team_id) and any outcome: Outcome {
        state.outcomes.row((team_id, id)) == Private(team_id, outcome)
          and outcome.report_csv == sent
      }
    }
  }

  file = database.read(request, state => {
    find_outcome(state, access.viewer_for(state, caller, team_id), id).report_csv
      else fail error.conflict("this snapshot has no report", code: "no_report")
  })

  attachments.send(
    request,
    database.upload_folder(),
    file,
    sheets.content_type,
    "report-{id}.csv",
    edit out,
  )
}
