// Searching submissions. The rows come from `access.visible_models`, and a search only narrows
// them.
import filters { Filter }
import sql { Row }
import server/auth
import server/db { Page }
import server/db_query { column }
import server/http { Later, Request, SignedIn }
import server/members_sql
import server/owned
import server/verbs { Verbs }
import ./access
import ./parameters
import ./sessions
import ./verdict { ErrorKind, Status }
import ./visibility { Summary }

pub fn add_routes(edit router: http.Router<Text>) { router.read("GET /models", search_models) }

// A model has to match each one that's given.
data Search is http.Query {
  project: Text? = none,
  gene: Text? = none,
  transcript: Text? = none,
  annotator: Text? = none,
  status: Status? = none,
  error: ErrorKind? = none,
  recheck_status: Status? = none,
  recheck_error: ErrorKind? = none,
}

// Each filter's parameter has the name of the field that it's compared with.
fn Search.named_values(self) -> List<(Str, Str?)> {
  [
    ("project", @project),
    ("gene", @gene),
    ("transcript", @transcript),
    ("annotator", @annotator),
    ("status", @status?.name),
    ("error", @error?.name),
    ("recheck_status", @recheck_status?.name),
    ("recheck_error", @recheck_error?.name),
  ]
}

fn Search.filter(self) -> Filter {
  wanted = @named_values()
  :all_of(wanted.filter_map(((field, value)) => filters.compare(field, :equal, :text(try value))))
}

fn is_parameter(name: Str) -> Bool {
  name is "after" | "limit" or Search {}.named_values().any(((field, _)) => field == name)
}

// Spells a name as its account does, if sign-in would find one by it.
fn own_spelling(name: Str) -> Text { members_sql.by_name(name)?.name else name }

data Searchable is Row {
  summary: Summary,
  error: Text?,
  recheck_status: Text?,
  recheck_error: Text?,
}

// db_query has no kind for JSON, so that's passed through as text.
fn searchable_models(me: auth.Owner) -> db_query.Table {
  rows: sql.Rows<Searchable> = """
    select model.id, project, gene, transcript, annotator_id, account.name as annotator,
      submitted_at, reference, version, status, rejection::text, rejection ->> 'kind' as error,
      recheck::text, recheck ->> 'status' as recheck_status,
      recheck -> 'rejection' ->> 'kind' as recheck_error
    from {access.visible_models(me)} join {access.names()} account on account.id = model.annotator_id
    """

  db_query.table(
    rows,
    fields: [
      column("id", :int),
      column("project", :text),
      column("gene", :text),
      column("transcript", :text),
      column("annotator_id", :text),
      column("annotator", :text),
      column("submitted_at", :time),
      column("reference", :text),
      column("version", :int),
      column("status", :text),
      column("rejection", :text),
      column("error", :text),
      column("recheck", :text),
      column("recheck_status", :text),
      column("recheck_error", :text),
    ],
    rule: filters.everything(),
  )
}

fn search_models(
  caller: SignedIn<Text>,
  request: Request,
  given: Later<Search>,
  given_paging: Later<owned.Wanted<100>>,
) -> Page<Summary> {
  // **No model from a project that the caller doesn't belong to,** whatever the query returns.
  claim if succeeds {
    any access.memberships_among(_, _, _) returned memberships {
      every model in result.items { visibility.may_see(caller.owner().id, memberships, model) }
    }
  }

  parameters.refuse_unknown(request, "a search has no such parameter", is_parameter)
  (search, paging) = (given.read(), given_paging.read())

  // The library finds an account outside a transaction.
  filter = Search { ..search, annotator: search.annotator.map(name => own_spelling(name)) }.filter()

  me = caller.owner()
  newest_first = [filters.Sort { path: ["id"], descending: true }]
  query = db_query.build("models", filter, newest_first, _ => searchable_models(me))
  sessions.snapshot(caller, request, tx => {
    page = query.page_in<Summary>(edit tx, paging.page())
    visibility.confirm_visible(edit tx, me, page.items)
    page
  })
}
