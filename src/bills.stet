// The routes for the bills that staff track.
import json { Json }
import server/http { Created, Reply, Request, Response, Staff }
import server/verbs { Verbs }
import ./state { Bill, Name, database }

pub fn add_routes(edit router: http.Router<Text>) { router.write("POST /bills", add_bill) }

data NewBill is Json { name: Name }
data BillView is Json { id: Text, name: Text }

fn add_bill(caller: Staff<Text>, request: Request, new: NewBill) -> Response {
  database.write(request, caller, (state, tx) => {
    id = tx.new_id()
    state.bills.insert(id, Bill { name: new.name })
    Created(BillView { id, name: new.name }).respond()
  })
}
