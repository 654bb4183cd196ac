// Pages through searches while a history goes on, and compares what they give with the model.
import ./model { Match, Model }
import ./search
import ./state { State }
import ./trash

// `due` has the matches that there were at this search's first page. `gone_meanwhile` counts the
// matches, of all searches, that left the trash before their page came.
pub data Pager {
  searches: Int = 0,
  from: Text = "",
  due: List<Match> = [],
  given: List<Match> = [],
  gone_meanwhile: Int = 0,
}

const texts: List<Text> = ["a", "B", " (", "E\u{301}", "e", ".", "A.txt"]

// Gets the next page, or the first of a new search. Pages are tiny, so that they end everywhere.
pub fn Pager.turn_page(edit self, real: State, model: Model) {
  (text, limit, visits) = (texts[@searches % 7], 1 + @searches % 2, [1, 2, 3, 5, 99][@searches % 5])
  matches = model.matches(text)
  if @from == "" { (@due, @given) = (copy matches, []) }

  page = search.page(real, text, @from, limit, visits)
  expect page.hits.size <= limit and page.next != @from
  for hit in page.hits {
    part = trash.find_part(real, hit.deletion_id, hit.item_id)
    found = Match { deletion: part.deletion.id, id: part.item_id, path: part.path }
    expect matches.has(found) and not @given.has(found)
    expect @given.all(earlier => earlier.deletion >= found.deletion)
    @given.push(found)
  }

  @from = page.next else ""
  if page.next is none {
    not_given = @due.filter(due => not @given.has(due))
    expect not not_given.any(due => matches.has(due))
    @gone_meanwhile += not_given.size
    @searches += 1
  }
}
