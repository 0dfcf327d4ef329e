// Everyone with an account works on the same missions, and may read all of them.
import error
import json { Json }
import server/http
import server/saved_state { Tx }
import server/verbs

// Each role includes those below it. Its level is what's saved with a member.
pub table Role | level: Int {
  engineer     | 0
  board        | 1
  admin        | 2
}

pub Role is Json

// The level of an admin whom the settings add. Staff can only change members of a lower level, so a
// first admin can change other admins, and nobody can change a first admin. It isn't a Role, so no
// request can ask for it.
pub const first_admin_level = Role.admin.level + 1

pub fn role_at(level: Int) -> Role {
  if level == first_admin_level { return :admin }
  Role.all.first_where(role => role.level == level) else panic("no other level is saved")
}

// A handler takes one of these to say who may call it.
pub type Engineer = http.SignedIn<Text>
pub type BoardMember = verbs.HasRole<Text, 1>
pub type Admin = http.Staff<Text>

// The route has already checked the role, but the proof of `State.rules` only sees the change.
pub fn refuse_unless_board(tx: Tx) {
  if tx.role < Role.board.level { fail error.forbidden() }
}
