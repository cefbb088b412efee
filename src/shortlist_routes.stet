// The office's route for finding whom to call, from every closed exam and round of a series.
import error
import format { Flat }
import json { Json }
import server/http { Request }
import server/verbs { Verbs }
import ./access { Office }
import ./bands { Band, Bands, band_named }
import ./lookups { closed_exam, find_series_id }
import ./paging { PageQuery }
import ./score_report { ApplicantResult, Rubric, rubric_of }
import ./score_rows { is_own_row, score_row }
import ./standings { place_of }
import ./state { State, database }
import ./topics { topics_of }

pub fn add_routes(edit router: http.Router<Text>) {
  router.read("GET /exams/:exam_id/shortlist", show_shortlist)
}

data Candidate is Json { row: Flat<ApplicantResult>, exam: Text, place: Int }

data ShortlistPage { applicants: List<Candidate>, next: Text? }
ShortlistPage is Json { writes_null = true }

// An empty `?band=` is an unknown band, so that a slip doesn't put everyone on the list.
data BandQuery { band: Text? }
BandQuery is http.Query { null_is_none = false }

fn show_shortlist(
  _: Office<BandQuery, PageQuery>,
  request: Request,
  exam_id: Str,
  filter: BandQuery,
  query: PageQuery,
) -> ShortlistPage {
  database.read(
    request,
    state => shortlist_page(state, find_series_id(state, exam_id), filter.band, query),
  )
}

fn shortlist_page(state: State, series_id: Str, band: Text?, query: PageQuery) -> ShortlistPage {
  claim if fails and band is none { not state.is_closed(series_id) }

  // Which rows are on a page, and their places, are only tested.
  claim if succeeds and closed_exam(state, series_id) returns (first, closing) {
    saved = Rubric { bands: first.bands, key: closing.key, topics: topics_of(first, closing.key) }
    every shown in result.applicants { is_own_row(shown.row.value, state, shown.exam, saved) }
  }

  // Every round has the first exam's situations, bands and key.
  (first, closing) = closed_exam(state, series_id)
  rubric = rubric_of(first, closing.key)
  lowest = if band is some(name) { requested_band(rubric.bands, name).min_score } else { 0 }
  standings = state.marks.all_by(it => it.standing).under(series_id).through((series_id, -lowest))
  page = standings.page(query.from, query.limit, ((exam_id, id), _) => {
    candidate(state, series_id, exam_id, id, rubric)
  })

  ShortlistPage { applicants: page.items, next: page.next }
}

fn candidate(state: State, series_id: Str, exam_id: Str, id: Str, rubric: Rubric) -> Candidate? {
  claim if result is some(shown) { is_own_row(shown.row.value, state, shown.exam, rubric) }

  row = try score_row(state, exam_id, id, rubric)
  score = row.score else panic("the index has only marks with a score")
  Candidate { row: Flat(row), exam: exam_id, place: place_of(state.marks, series_id, score) }
}

// Returns the band that `?band=` asks for, or refuses the request.
fn requested_band(bands: Bands, name: Str) -> Band {
  check_no_lost_plus(name)
  band_named(bands, name)
    else fail error.with_field(error.bad_request("must be one of the exam's bands"), "band")
}

// A + in an address arrives as a space, which `band_named` ignores at either end. So A+ would be
// taken for A.
fn check_no_lost_plus(name: Str) {
  if name.starts_with(" ") or name.ends_with(" ") {
    problem = error.bad_request("must not begin or end with a space, so write a plus as %2B")
    fail error.with_field(problem, "band")
  }
}
