// The route that lists the studies which share a table. There are two ways to find a page of them:
// - Look in each set that holds the table. That always works, but is slow if there are very many.
// - Walk through the studies' links in order. That's only quick if most of them reach the table.
// Postgres would plan a join as a walk however long it took. So a walk is only tried for a short
// way, and only for a table that's in many sets.
import error
import sql { Row }
import server/db { Page, PageRequest }
import server/http { SignedIn }
import server/verbs { Verbs }
import ./access { StudyId, TableId, User }
import ./inputs { Paging }
import ./studies { Study, studies_with_sets }

const many_sets = 500
const short_walk = 20_000  // Enough links for a full page of studies that have 100 sets each.

pub fn add_routes(edit router: http.Router<User>) {
  router.read("GET /tables/:id/studies", list_sharers)
}

fn list_sharers(_: SignedIn<User>, id: TableId, paging: Paging) -> Page<Study> {
  is_in_many_sets = error.found(db.one<Bool>("""
    select exists (select from {access.set_tables()} where table_id = {id}
                   order by set_id offset {many_sets})
    from {access.rate_tables()} where id = {id}
    """))

  wanted = paging.page()
  first = first_study_after(wanted.after) else return Page<Study> { items: [], next: none }
  if is_in_many_sets and page_by_short_walk(id, first, wanted) is some(page) { return page }
  page_by_set(id, first, wanted)
}

data StudyKey is Row { id: StudyId }

// Returns where a search should start, whether or not that study uses the table. Only the database
// library can read its cursor, so this asks it for a page of one study.
fn first_study_after(cursor: Text?) -> StudyId? {
  just_one = PageRequest { after: cursor, limit: 1 }
  db.page<StudyKey>(access.studies(), "id", just_one).items.first()?.id
}

// One more than the page holds, which shows whether there's another page.
fn count_to_find(wanted: PageRequest) -> Int { wanted.limit + 1 }

// The walk goes in order of study, so it can't skip a sharer, but it can stop before the last one.
// Its page is therefore right if it found more than the page holds, or if it reached the last link.
// Otherwise this returns none.
fn page_by_short_walk(id: TableId, first: StudyId, wanted: PageRequest) -> Page<Study>? {
  sharers = studies_with_sets().where("""
    id = any(array(
      select distinct link.study_id
      from (select study_set.study_id, study_set.set_id from {access.study_sets()}
            where study_set.study_id >= {first}
            order by study_set.study_id limit {short_walk}) link
      where (select true from {access.set_tables()}
             where set_table.set_id = link.set_id and set_table.table_id = {id})
      order by link.study_id limit {count_to_find(wanted)}))
    """)
  page = db.page<Study>(sharers, "id", wanted)
  found_enough = page.next is not none
  if found_enough or short_walk_reaches_last_link(first) { page } else { none }
}

// A study's links never get fewer, so if this is true now, it was true of a walk just before.
fn short_walk_reaches_last_link(first: StudyId) -> Bool {
  link_beyond = db.one<StudyId>("""
    select study_id from {access.study_sets()} where study_id >= {first}
    order by study_id offset {short_walk} limit 1
    """)
  link_beyond is none
}

// Takes the next few studies of each set that holds the table, and keeps the earliest of them all.
// With `set_id = …` in place of the range, Postgres could get their order from a walk.
fn page_by_set(id: TableId, first: StudyId, wanted: PageRequest) -> Page<Study> {
  count = count_to_find(wanted)
  sharers = studies_with_sets().where("""
    id = any(array(
      select distinct unnest(array(
        select study_set.study_id from {access.study_sets()}
        where (study_set.set_id, study_set.study_id) >= (holder.set_id, {first})
          and study_set.set_id <= holder.set_id
        order by study_set.set_id, study_set.study_id limit {count}))
      from {access.set_tables()} holder where holder.table_id = {id}
      order by 1 limit {count}))
    """)
  db.page<Study>(sharers, "id", wanted)
}
