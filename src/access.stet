// Who may see a child's record. Handlers look inside one only through these functions.
import error
import server/http
import server/private_rows { Private, Reader }
import server/saved_state { Tx }
import ./progress { Progress }
import ./state { Child, State }

// The adult who is asking.
pub check Adult { reader: Reader }

pub fn reader_for(caller: http.SignedIn<Text>) -> Adult {
  claim result.reader.owner == caller.id

  Adult { reader: private_rows.read_as(caller.id) }
}

// Who a change is for, which a handler can't set.
pub fn writer_for(tx: Tx) -> Adult {
  claim result.reader.owner == tx.user_id

  Adult { reader: private_rows.read_as(tx.user_id) }
}

pub fn Adult.id(self) -> Str { @reader.owner }

// Returns none for another adult's child.
pub fn Adult.open(self, stored: Private<Child>) -> Child? {
  claim (result is not none) == (stored.owner == @reader.owner)

  stored.read(@reader)
}

// Another adult's child gets 404, as if she didn't exist.
pub fn Adult.child(self, state: State, id: Str) -> Child {
  error.found(@open(error.found(state.children.get((@id(), id)))))
}

pub fn Adult.save(self, edit state: State, id: Str, take child: Child) {
  state.children.put((@id(), id), Private(@id(), child))
}

// Editors count children by their progress, and aren't given a name.
pub fn progress_for_survey(_editor: http.Staff<Text>, stored: Private<Child>) -> Progress {
  child = stored.read(private_rows.read_as(stored.owner)) else panic("a row opens for its owner")
  child.progress
}
