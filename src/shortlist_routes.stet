// The office's route for finding whom to call, from every closed exam and round of a series.
import format { Flat }
import json { Json }
import server/http { Request }
import server/verbs { Verbs }
import ./access { Office }
import ./paging { PageQuery }
import ./result_routes { score_row }
import ./score_report { ApplicantResult }
import ./standings { place_of }
import ./state { State, database }
import ./topics { topics_of }

pub fn add_routes(edit router: http.Router<Text>) {
  router.read("GET /exams/:exam_id/shortlist", show_shortlist)
}

data Candidate is Json { row: Flat<ApplicantResult>, exam: Text, place: Int }

data ShortlistPage { applicants: List<Candidate>, next: Text? }
ShortlistPage is Json { writes_null = true }

fn show_shortlist(_: Office, request: Request, exam_id: Str, query: PageQuery) -> ShortlistPage {
  database.read(request, state => shortlist_page(state, state.first_exam_id(exam_id), query))
}

fn shortlist_page(state: State, first_id: Str, query: PageQuery) -> ShortlistPage {
  // Every round has the first exam's situations, bands and key.
  (first, closing) = state.closed_exam(first_id)
  topics = topics_of(first, closing.key)
  standings = state.marks.all_by(it => it.standing).under(first_id)
  page = standings.page(query.from, query.limit, ((exam_id, id), _) => {
    row = score_row(state, exam_id, id, first.bands, closing.key, topics)
      else panic("the index has only saved marks")
    score = row.score else panic("the index has only marks with a score")
    Candidate { row: Flat(row), exam: exam_id, place: place_of(state.marks, first_id, score) }
  })

  ShortlistPage { applicants: page.items, next: page.next }
}
