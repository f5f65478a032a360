// Who may read a member's own rows. Other modules look inside one only through a Viewer.
import server/http
import server/jobs
import server/private_rows { Private, Reader }
import server/saved_state { Tx }

pub check Viewer { reader: Reader }

pub fn viewer_for(caller: http.SignedIn<Text>) -> Viewer {
  claim result.reader.owner == caller.id

  Viewer { reader: private_rows.read_as(caller.id) }
}

// The member whom a change is for, which a handler can't set.
pub fn writer_for(tx: Tx) -> Viewer {
  claim result.reader.owner == tx.user_id

  Viewer { reader: private_rows.read_as(tx.user_id) }
}

// The member whose passages a job checks.
pub fn worker_for(job: jobs.Job<Text>) -> Viewer {
  claim result.reader.owner == job.value

  Viewer { reader: private_rows.read_as(job.value) }
}

pub fn Viewer.member(self) -> Str { @reader.owner }

// Returns none if the row is someone else's.
pub fn Viewer.open<T: Copy + Owned>(self, stored: Private<T>) -> T? {
  claim (result is not none) == (stored.owner == @reader.owner)

  stored.read(@reader)
}
