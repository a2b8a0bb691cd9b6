// Staff say in which month each state's filing years end.
import json { Json }
import sql { Row }
import time { Month }
import server/db { Page, Tx }
import server/http { SignedIn }
import server/owned
import server/verbs { Verbs }
import ./access

pub fn add_routes(edit router: http.Router<Text>) {
  router.query("GET /states/:state/year-ends", list_year_ends)
}

type FromYear = Int where 1900 <= it <= 2100

data YearEnd is Json, Row { from_year: FromYear, end_month: Month }

fn list_year_ends(
  _: SignedIn<Text>,
  edit tx: Tx,
  state: Str,
  paging: owned.Wanted<1000>,
) -> Page<YearEnd> {
  access.require_state(edit tx, state)
  tx.page<YearEnd>(access.year_ends(state), "from_year", paging.page())
}
